# The back of a Namib desert beetle: bumps that attract water, on wax that repels it.
size 48 32
repel all
attract dots 5.3 1.2
