# Each trick is refused, and the honest key stands.
north writes physics ABCD
east jumps physics AAAA to 1000000
east forges physics BBBB
east impersonates physics CCCC as north
east equivocates physics AAAA DDDD
south reads physics
