OPEN L-4
ST HAD gutted 32500 g
ST LIN gutted 6500 g
CLOSE
