exercise,plates,length,width,thickness
Lap joint,96,150,50,3
Outside corner,72,200,60,3
Pad of beads,12,200,150,3
Butt joint,64,300,125,10
Backing bar,32,350,25,10
Tee base,22,250,150,10
Tee upright,22,250,75,10
