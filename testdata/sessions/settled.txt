OPEN L-1
US COD gutted 990 g
ST COD gutted 1000 g

ST had WHOLE 0 g
ST HAD whole -1 g
US POK headed -5 g
CLOSE
