OPEN L-3
ST COD whole 100000 g
CLOSE
OPEN L-4
ST COD whole 100000 g
CLOSE
