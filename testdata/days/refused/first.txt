OPEN L-1
ST COD whole 40000 g
