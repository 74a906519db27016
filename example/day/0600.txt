OPEN L-0042
ST COD gutted 412350 g
US COD gutted 398100 g
ST COD gutted 401200 g
ST COD headed 88000 g
ST HAD gutted 203450 g
ST POK whole -350 g
ST POK whole 91500 g
ST LIN gutted 24800 g
CLOSE
