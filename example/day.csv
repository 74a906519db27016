landing,species,live_kg
L-0042,COD,1050
L-0042,HAD,180
L-0042,POK,95
L-0043,COD,110
L-0044,HAD,250
L-0045,POK,80
