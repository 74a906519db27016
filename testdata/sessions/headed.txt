OPEN L-1
ST COD whole 100000 g
ST COD headed 300000 g
ST HAD whole 50000 g
ST HAD headed 7000 g
ST POK whole 30000 g
CLOSE
