OPEN L-1
CLOSE
