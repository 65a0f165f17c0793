Δ–Φ»΅Ώ+ Nώ«ιαXγντξ»ÿΚ^DKξgΞn0ό;