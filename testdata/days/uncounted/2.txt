OPEN L-2
ST COD whole 100000 g
ST COD headed 200000 g
CLOSE
