OPEN L-1
US COD gutted 31900 g
ST COD gutted 32500 g
ST LIN gutted 14500 g
US POK whole 42500 g
CLOSE
