OPEN l-1
ST COD whole 100000 g
CLOSE
