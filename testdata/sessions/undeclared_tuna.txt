OPEN L-1
ST COD whole 100000 g
ST BFT whole 30000 g
CLOSE
