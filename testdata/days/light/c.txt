OPEN L-3
US COD whole 12000 g
ST COD whole 140000 g
CLOSE
