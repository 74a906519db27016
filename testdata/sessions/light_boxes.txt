OPEN L-1
ST COD whole 103000 g
ST COD whole 2999 g
US HAD whole 3000 g
US HAD whole 500 g
ST POK gutted 0 g
CLOSE
