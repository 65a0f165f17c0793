
1386477780 17421 31 2 9437
