// How many replicas there are, and how many of them it takes to agree.

pub type ReplicaCount = Size where it >= 1

// Fewer than a third of the replicas may be corrupt.
pub fn tolerated(replicas: ReplicaCount) -> Size {
  claim 3 * result < replicas <= 3 * (result + 1)

  (replicas - 1) / 3
}

pub fn quorum(replicas: ReplicaCount) -> Size {
  // Two quorums share more replicas than can be corrupt.
  claim 2 * result - replicas > tolerated(replicas)

  // The honest replicas are a quorum by themselves.
  claim result <= replicas - tolerated(replicas)

  (replicas + tolerated(replicas)) / 2 + 1
}

expect [1, 2, 3, 4, 5, 6, 7, 10].map(replicas => quorum(replicas)) == [1, 2, 2, 3, 4, 4, 5, 7]

// The code takes the size of a set of replicas, where the claims count through all of them.
pub proof fn members_are_counted(ids: Set<Size>, replicas: Size) {
  require every id in ids { id < replicas }
  claim ids.size <= range_list(0, replicas).count(id => ids.has(id))

  spec members = ids.keys().map(id => Int(id))
  spec counted = range_list(0, replicas).filter(id => ids.has(id))
  prove every id in members { ids.has(id) and range_list(0, replicas)[id] == id }
  pigeonhole(members, id => id, counted)
}
