OPEN L-1
ST COD whole 140000 g
ST BFT whole 40000 g
CLOSE
