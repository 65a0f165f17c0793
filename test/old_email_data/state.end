
311974180 15345 25 2 9438
