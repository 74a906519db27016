OPEN L-4
ST COD whole 140000 g
US HAD whole 40000 g
US POK whole 45000 g
CLOSE
