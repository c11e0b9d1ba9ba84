
2840265223 8526 15 2 4348
