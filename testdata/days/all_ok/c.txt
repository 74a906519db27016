OPEN L-3
CLOSE
