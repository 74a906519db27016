OPEN L-1
ST COD whole 100000 g
ST ZZZ whole 2000 g
CLOSE
