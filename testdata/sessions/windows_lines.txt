OPEN L-1

ST COD gutted 20050 g
ST cod HEADED 10000 g
ST COD whole 18000 g
ST HAD gutted 1 g
ST HAD gutted 1 g
ST LIN gutted 500 g
CLOSE
