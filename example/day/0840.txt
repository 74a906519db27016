OPEN L-0045
ST POK whole 80000 g
