OPEN L-9
ST POK whole 100000 g
ST COD whole 100000 g
CLOSE
