species,form,factor
COD,gutted,1.17
COD,headed,1.70
HAD,gutted,1.17
POK,gutted,1.19
