ST COD whole 100000 g
CLOSE
