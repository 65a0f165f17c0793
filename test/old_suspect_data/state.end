
638119355 23680 33 2 9677
