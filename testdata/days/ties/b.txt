OPEN L-0
ST COD whole 10000 g
CLOSE
