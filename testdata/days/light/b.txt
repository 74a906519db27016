OPEN L-2
ST COD whole 30000 g
ST COD whole 140000 g
CLOSE
