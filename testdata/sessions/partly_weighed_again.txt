OPEN L-1
ST COD gutted 100000 g
US COD gutted 40000 g
ST COD whole 20000 g
US COD gutted 41000 g
ST COD gutted 0 g
US LIN gutted 9000 g
ST LIN gutted 9100 g
CLOSE
