# Untreated glass, to measure the others against.
size 48 32
