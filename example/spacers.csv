thickness,count
10,4
5,2
2.5,1
