OPEN L-4
ST HAD gutted 300000 g
ST LIN gutted 9000 g
CLOSE
