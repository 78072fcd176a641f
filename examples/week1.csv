exercise,plates,length,width,thickness
Base,1,1200,700,6
Web,1,1200,300,6
