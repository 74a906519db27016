OPEN L-4
ST COD whole 100 kg
CLOSE
