name,length,angle,clamp_height,flips
70 x 6°,70,-6,40,yes
80 x 6°,80,-6,40,yes
90 x 6°,90,-6,40,yes
100 x 6°,100,-6,40,yes
110 x 6°,110,-6,40,yes
120 x 6°,120,-6,40,yes
100 x 17°,100,-17,42,yes
130 x 17°,130,-17,42,yes
Lugged 105,105,-17,45,no
