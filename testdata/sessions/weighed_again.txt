OPEN L-1
US COD gutted 98000 g
US COD gutted 101500 g
ST HAD whole 50000 g
ST cod Gutted 100000 g
ST COD gutted -350 g
US HAD whole 0 g
US HAD whole -20 g
CLOSE
