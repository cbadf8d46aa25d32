# South calls off a draft that's waiting out an outage, so it can't land on top of the final key.
stop 1 & stop 2
south writes physics DRAFT
north writes physics FINAL
cancel south
start 1
west reads physics
