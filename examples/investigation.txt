# East is caught, and north isn't blamed for what was sent in its name. West's write is merely left
# unfinished, so nothing was refused and west goes unaccused.
north writes physics ABCD
east impersonates physics AAAA as north
west abandons physics BBBB
south investigates physics
