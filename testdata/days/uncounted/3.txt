OPEN L-3
ST COD whole 1000000 g
ST HAD whole 20000 g
CLOSE
