OPEN L-8
CLOSE
