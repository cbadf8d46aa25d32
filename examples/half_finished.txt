# East leaves a write at replica 1 alone. South's read finishes it, so west still gets it after
# replica 1 has stopped.
east abandons physics ABCD
stop 4
south reads physics
start 4 & stop 1
west reads physics
