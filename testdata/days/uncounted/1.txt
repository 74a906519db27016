OPEN L-1
ST COD whole 100000 g
ST COD headed 200000 g
CLOSE
