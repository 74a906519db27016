OPEN L-3
ST COD whole 52500 g
US POK whole 22500 g
ST LIN gutted 17500 g
CLOSE
