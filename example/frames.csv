name,seat_tube,seat_angle,top_tube,head_tube,head_angle,chainstay,bb_drop,fork_length,fork_rake,wheel_radius,lower_headset,upper_headset,post_diameter,spacer_limit
Ada's 650c racer,460,75,505,105,72,395,55,345,42,309,12,15,27.2,40
Bo's crit bike,500,74.5,530,115,73,405,68,367,43,336,3,10,27.2,30
Cleo's road 52,510,74,535,135,72.5,410,72,370,47,339,12,15,27.2,40
Dev's road 54,530,73.5,545,145,73,410,70,370,45,339,12,15,27.2,40
Eli's audax,540,73,555,160,72.5,425,74,380,50,343,12,15,27.2,50
Fay's gravel,500,73.5,560,140,71,430,76,398,50,353,12,15,31.6,40
Gus's track 55,550,74.5,550,125,74.5,390,55,365,35,336,12,15,27.2,20
Hana's randonneur,560,73,560,175,73,435,65,375,65,333,12,20,27.2,50
Ivo's cross 56,550,73,565,150,72,425,65,395,47,345,12,15,27.2,40
Jo's tourer 58,580,72.5,580,190,71.5,455,78,390,52,349,12,20,27.2,60
Kit's road 61,600,72.5,595,205,73.5,415,68,370,43,339,12,15,27.2,40
Lev's hardtail,440,74,625,110,67,435,60,505,44,372,12,10,30.9,30
