OPEN L-1
ST COD whole 100000 g
US BFT whole 300000 g
CLOSE
