ingredient,blue,green,red,nir,swir1,swir2
leaves,120,480,170,6250,2400,680
dead_wood,1510,1600,1420,3050,7700,1980
soil,1800,2480,3160,5440,7700,6650
shade,0,0,0,0,0,0
