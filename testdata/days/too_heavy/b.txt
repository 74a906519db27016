OPEN L-2
ST COD whole 9223372036854775807 g
ST HAD whole 1 g
CLOSE
