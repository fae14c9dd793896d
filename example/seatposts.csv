name,diameter,length,setback,min_insertion,min_extension
Inline 330,27.2,330,0,90,40
Setback 350,27.2,350,20,100,50
Classic 250,27.2,250,25,65,55
Oversize 400,31.6,400,15,100,50
Trail 400,30.9,400,0,100,45
