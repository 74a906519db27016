OPEN L-1
ST COD whole 2499 g
ST COD whole 27500 g
US HAD whole 1200 g
ST HAD whole 27500 g
ST POK whole 27500 g
ST POK whole 0 g
US POK whole -350 g
US LIN whole 2500 g
US LBE whole 1 g
CLOSE
