OPEN L-10
ST HAD whole 100000 g
CLOSE
