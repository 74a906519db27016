OPEN L-6
ST COD whole 80000 g
