exercise,plates,length,width,thickness
Cap,2,500,400,6
