OPEN L-5
ST COD whole 50000 g
ST LBE whole 20000 g
CLOSE
