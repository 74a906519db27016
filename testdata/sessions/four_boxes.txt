OPEN L-1
ST COD whole 28000 g
ST COD whole 28000 g
ST COD whole 28000 g
ST COD whole 28000 g
CLOSE
