OPEN L-1
ST COD gutted 27550 g
ST COD gutted 27550 g
ST HAD whole 27500 g
ST HAD whole 27500 g
CLOSE
