OPEN L-2
US COD whole 99000 g
ST COD whole 100000 g
CLOSE
