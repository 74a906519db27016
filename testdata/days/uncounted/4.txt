OPEN L-4
ST COD whole 100000 g
US COD gutted 60000 g
US COD gutted 61000 g
US COD whole -500 g
CLOSE
