OPEN L-5
ST COD whole 100000 g
US BFT whole 40000 g
CLOSE
