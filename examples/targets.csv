measure,min,max,notes
formers,66,76,
stiffeners,6,10,too little and it runs off the tile
melters,16,25,
expansion,6.2,7.4,to suit our stoneware
cost,,3.40,
Kaolin %,8,,keeps the slop from settling
