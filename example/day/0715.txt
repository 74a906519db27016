OPEN L-0043
ST COD gutted 100000 g
CLOSE
