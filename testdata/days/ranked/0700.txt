OPEN L-2
ST COD whole 1000000 g
ST POK whole 200000 g
CLOSE
