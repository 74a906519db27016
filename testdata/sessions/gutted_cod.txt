OPEN L-1
ST COD gutted 100000 g
CLOSE
