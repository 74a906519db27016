OPEN L-1
US COD whole 28000 g
ST COD whole 3000 g
ST COD whole 2000 g
CLOSE
