# A fog net. The wind blows through it, but so does some of the mist.
size 48 32
mesh 2 0.5
