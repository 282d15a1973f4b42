# Veins that lead the water across a waxy leaf, toward a narrow gutter.
size 48 32
slope 75
gutter 14 34
repel all
attract line 24 0 24 32 2
attract line 12 0 24 10 1.2
attract line 36 0 24 10 1.2
attract line 1 1 24 20 1.2
attract line 47 1 24 20 1.2
attract line 1 11 24 30 1.2
attract line 47 11 24 30 1.2
