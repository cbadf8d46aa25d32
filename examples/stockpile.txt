# East tries to keep two answer keys in hand for after its removal. Only one gets through.
north writes physics ABCD
east stockpiles physics AAAA BBBB
remove east
east releases physics
south reads physics
