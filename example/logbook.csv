haul,species,live_kg
1,COD,600
1,HAD,180
2,COD,450
2,POK,95
