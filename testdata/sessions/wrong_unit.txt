OPEN L-1
ST COD gutted 412 kg
CLOSE
