OPEN L-1
ST COD whole 140000 g
ST BFT whole 38000 g
ST BFT whole 35000 g
ST BFT whole 39000 g
CLOSE
