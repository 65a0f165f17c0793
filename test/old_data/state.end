
166395028 18272 36 2 9209
