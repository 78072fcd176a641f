pieces,length,width,thickness
1,1000,800,3
2,600,300,3
1,1000,650,10
3,400,250,6
