OPEN L-1
ST COD whole 100000 g
CLOSE

ST BFT whole 300000 g
