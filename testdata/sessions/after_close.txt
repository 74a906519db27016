OPEN L-1
ST COD gutted 1000 g
CLOSE
ST COD gutted 500 g
