import ./samples { proposal, write }

// Every set of replicas that's too small to be a quorum.
const too_few: List<List<Size>> = [
  [],
  [0],
  [1],
  [2],
  [3],
  [0, 1],
  [0, 2],
  [0, 3],
  [1, 2],
  [1, 3],
  [2, 3],
]

fn Branch.cancel_part_way(
  edit self,
  value: Str,
  edit cluster: Cluster,
  rounds: Size,
  reached: [Size],
) {
  @run_part_way(write_physics(value), edit cluster, rounds, reached)
  expect @cancel(cluster) == 1
}

test "a write silently finishes one that was cancelled after its query, even by a former cheat" {
  var cluster = Cluster(4, corrupt: 0), south = Branch("south")
  if each(false, true) {
    _ = south.run(Job { record: "maths", action: :cheat(:forge("X")) }, edit cluster, all_four)
  }

  rounds = each(0..3)
  south.cancel_part_way("DRAFT", edit cluster, rounds, too_few[each(0..too_few.size)])
  expect south.run(write_physics("B"), edit cluster, all_four)
    == [:wrote(write(if rounds == 0 { 1 } else { 2 }, "south", "B"))]
  for replica in all_four {
    expect cluster.deliver(replica, "north", :inquire("physics")) == :charges(Set())
  }
}

test "a write that's cancelled while it finishes an earlier one leaves that for the next" {
  var cluster = Cluster(4, corrupt: 0), south = Branch("south")
  south.cancel_part_way("A", edit cluster, rounds: 1, reached: [0, 1])

  // Its rounds are A's proposal and store, and then its own query, proposal and store.
  rounds = each(0..5)
  south.cancel_part_way("B", edit cluster, rounds, reached: [1, 2])
  expect south.run(write_physics("C"), edit cluster, all_four)
    == [:wrote(write(if rounds < 3 { 2 } else { 3 }, "south", "C"))]
}

test "a cancelled write isn't finished by a read, another record's write or a removed branch" {
  var cluster = Cluster(4, corrupt: 0), south = Branch("south")
  south.cancel_part_way("DRAFT", edit cluster, rounds: each(1, 2), reached: [])
  expect south.run(Job { record: "maths", action: :write("A") }, edit cluster, all_four)
    is [:wrote(_)]
  expect south.run(read_physics, edit cluster, all_four) == [:found("physics", none)]

  cluster.remove("south")
  expect south.run(write_physics("B"), edit cluster, all_four)
    == [:refused(:prepare(proposal(write(1, "south", "B"))), :unsigned)]
  expect south.run(read_physics, edit cluster, all_four) == [:found("physics", none)]
}

test "a branch that's removed while it's finishing a cancelled write doesn't store that" {
  var cluster = Cluster(4, corrupt: 0), south = Branch("south")
  rounds = each(1, 2)
  south.cancel_part_way("DRAFT", edit cluster, rounds, reached: [])
  var effects = south.assign(write_physics("B"), cluster)
  cluster.remove("south")

  // A proposal may still be on its way. A store was lost, or it would be too late.
  if rounds == 2 or each(false, true) { effects = south.retry(stopped: Set(), cluster) }
  expect south.carry_out(effects, edit cluster, all_four)
    == [:refused(:prepare(proposal(write(1, "south", "B"))), :unsigned)]
  expect south.run(read_physics, edit cluster, all_four) == [:found("physics", none)]
}

test "a branch that has written back its own cancelled write doesn't send it again" {
  var cluster = Cluster(4, corrupt: 0), south = Branch("south")
  south.cancel_part_way("A", edit cluster, rounds: 2, reached: [0])
  expect south.run(read_physics, edit cluster, all_four) == [:wrote_back(write(1, "south", "A"))]
  expect south.assign(write_physics("B"), cluster) is [_, :send(_, ask)]
    and ask.request is :query(_)
}

test "a cheat's cancelled write that's refused or stuck is given up, and only the new one reports" {
  var cluster = Cluster(4, corrupt: 0), east = Branch("east")
  _ = east.run(trick_on_physics(:equivocate("A", "B")), edit cluster, all_four)
  east.cancel_part_way("A", edit cluster, rounds: 1, reached: [0, 1, 2])

  running = all_four.first_items(each(3, 4))
  outcomes = east.run(write_physics("C"), edit cluster, running)
  effects = east.retry(stopped: Set.of([3]), cluster)
  expect outcomes + east.carry_out(effects, edit cluster, running)
    == [:refused(:prepare(proposal(write(1, "east", "C"))), :conflicting_value)]
}

test "a corrupt replica's refusal doesn't make an honest branch give up its cancelled write" {
  var cluster = Cluster(4, corrupt: 1), south = Branch("south")
  _ = south.assign(write_physics("A"), cluster)
  for replica in 0..3 {
    _ = south.receive(1, replica, :newest(none), stopped: Set(), cluster)
  }

  expect south.cancel(cluster) == 1

  expect south.run(write_physics("B"), edit cluster, [0, 1]).is_empty()
  expect south.receive(3, 3, :refused(:unsigned), stopped: Set(), cluster).is_empty()
  expect south.retry(stopped: Set.of([2]), cluster).is_empty()
  effects = south.retry(stopped: Set(), cluster)
  expect south.carry_out(effects, edit cluster, [0, 1, 2]) == [:wrote(write(2, "south", "B"))]
}
