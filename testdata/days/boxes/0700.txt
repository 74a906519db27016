OPEN L-2
ST HAD whole 27500 g
ST HAD whole 27500 g
ST HAD whole 27500 g
ST HAD whole 27500 g
CLOSE
