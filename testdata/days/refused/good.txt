OPEN L-2
ST COD whole 100000 g
CLOSE
