OPEN L-1
ST COD whole 9223372036854775807 g
ST COD whole 1 g
CLOSE
