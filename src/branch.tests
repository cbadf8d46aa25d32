import ./samples { evidence, proposal, write }

const read_physics = Job { record: "physics", action: :read }

fn write_physics(value: Str) -> Job { Job { record: "physics", action: :write(value) } }

const all_four: List<Size> = [0, 1, 2, 3]

// As in the simulation, a branch that's out of its round begins a job once its effects are done.
fn Branch.next_effect(edit self, edit effects: List<Effect>, cluster: Cluster) -> Effect? {
  if effects.is_empty() and not @is_in_a_round() { effects = @begin_job(cluster) }
  if effects.is_empty() { none } else { effects.remove(0) }
}

// Signs the request and delivers it to those asked that can be reached. Returns the effects of
// their replies.
fn Branch.exchange(
  edit self,
  round: Int,
  ask: Ask,
  edit cluster: Cluster,
  reachable: [Size],
) -> List<Effect> {
  if ask.request is :prepare(proposed) { cluster.sign(proposed) }
  var effects = List<Effect>()
  for replica in ask.replicas.filter(asked => reachable.has(asked)) {
    reply = cluster.deliver(replica, @name, ask.request)
    effects += @receive(round, replica, reply, stopped: Set(), cluster)
  }

  effects
}

// Carries out effects, and those that they lead to, in order. Only some replicas can be reached.
fn Branch.carry_out(
  edit self,
  take effects: List<Effect>,
  edit cluster: Cluster,
  reachable: [Size],
) -> List<Outcome> {
  var outcomes = List<Outcome>()
  while @next_effect(edit effects, cluster) is some(effect) {
    match effect {
      :began(_) => {}
      :report(outcome) => outcomes.push(outcome)
      :send(round, ask) => effects += @exchange(round, ask, edit cluster, reachable)
    }
  }

  outcomes
}

fn Branch.run(edit self, job: Job, edit cluster: Cluster, reachable: [Size]) -> List<Outcome> {
  effects = @assign(job, cluster)
  @carry_out(effects, edit cluster, reachable)
}

test "each write takes the next number, whichever quorum it reaches" {
  var cluster = Cluster(4, corrupt: 0), north = Branch("north"), south = Branch("south")
  expect south.run(read_physics, edit cluster, [0, 1, 2]) == [:found("physics", none)]
  expect north.run(write_physics("A"), edit cluster, [0, 1, 2]) == [:wrote(write(1, "north", "A"))]
  expect north.run(write_physics("B"), edit cluster, [1, 2, 3]) == [:wrote(write(2, "north", "B"))]
  expect south.run(write_physics("C"), edit cluster, [0, 1, 3]) == [:wrote(write(3, "south", "C"))]
  expect north.run(write_physics("D"), edit cluster, [0, 2, 3]) == [:wrote(write(4, "north", "D"))]
  expect south.run(read_physics, edit cluster, [0, 2, 3])
    == [:found("physics", write(4, "north", "D"))]
}

test "a reader completes a half-finished write, so the next reader can't miss it" {
  var cluster = Cluster(4, corrupt: 0), south = Branch("south"), west = Branch("west")
  half = write(1, "north", "A")
  cluster.sign(proposal(half))
  for replica in 0..3 {
    _ = cluster.deliver(replica, "north", :prepare(proposal(half)))
  }

  _ = cluster.deliver(0, "north", :store(evidence(half)))

  expect west.run(read_physics, edit cluster, [1, 2, 3]) == [:found("physics", none)]
  expect south.run(read_physics, edit cluster, [0, 1, 2]) == [:wrote_back(half)]
  expect west.run(read_physics, edit cluster, [1, 2, 3]) == [:wrote_back(half)]
}

test "jobs wait in order for a quorum, and only silent running replicas are asked again" {
  var cluster = Cluster(4, corrupt: 0), north = Branch("north")
  expect north.run(write_physics("A"), edit cluster, [0, 1]).is_empty()
  expect north.run(read_physics, edit cluster, [0, 1]).is_empty()
  expect north.unfinished_jobs() == 2
  expect north.retry(stopped: Set.of([2, 3]), cluster).is_empty()

  again = north.retry(stopped: Set.of([3]), cluster)
  expect again == [:send(1, Ask { request: :query("physics"), replicas: [2] })]
  written = write(1, "north", "A")
  expect north.carry_out(again, edit cluster, [0, 1, 2])
    == [:wrote(written), :found("physics", written)]
}

test "a read waits for a whole quorum, however many replicas there are" {
  (replicas, needed): (u8, Size) = each((1, 1), (4, 3), (7, 5), (8, 6), (9, 6), (10, 7), (100, 67))
  var cluster = Cluster(replicas, corrupt: 0), south = Branch("south")
  _ = south.assign(read_physics, cluster)
  for replica in 0..needed - 1 {
    expect south.receive(1, replica, :newest(none), stopped: Set(), cluster).is_empty()
  }

  expect south.receive(1, needed - 1, :newest(none), stopped: Set(), cluster)
    == [:report(:found("physics", none))]
}

test "late replies to an earlier read don't answer a new one" {
  var cluster = Cluster(4, corrupt: 0), south = Branch("south")
  _ = south.run(read_physics, edit cluster, [0, 1, 2])
  _ = south.assign(read_physics, cluster)
  for replica in 0..4 {
    expect south.receive(1, replica, :newest(none), stopped: Set(), cluster).is_empty()
  }
}

test "a corrupt replica's refusals don't stop a write" {
  var cluster = Cluster(4, corrupt: 1), north = Branch("north")
  var effects = north.assign(write_physics("A"), cluster)
  for _ in ["query", "prepare", "store"] {
    :send(round, ask) = effects.pop() else panic("it has more to ask")
    expect north.receive(round, 3, :refused(:unsigned), stopped: Set(), cluster).is_empty()
    expect north.exchange(round, ask, edit cluster, [0, 1]).is_empty()
    effects = north.exchange(round, ask, edit cluster, [2])
  }

  expect effects == [:report(:wrote(write(1, "north", "A")))]
}

test "a receipt for an old write doesn't displace the one for the last" {
  var cluster = Cluster(4, corrupt: 0), east = Branch("east")
  _ = east.run(Job { record: "physics", action: :cheat(:abandon("A")) }, edit cluster, all_four)
  expect east.run(read_physics, edit cluster, all_four) == [:wrote_back(write(1, "east", "A"))]
  _ = east.run(write_physics("B"), edit cluster, all_four)
  _ = east.run(Job { record: "physics", action: :cheat(:release) }, edit cluster, all_four)
  expect east.run(write_physics("C"), edit cluster, all_four) == [:wrote(write(3, "east", "C"))]
}

test "a removed branch's write is refused" {
  var cluster = Cluster(4, corrupt: 0), east = Branch("east")
  cluster.remove("east")
  expect east.run(write_physics("A"), edit cluster, [0, 1, 2, 3])
    == [:refused(:prepare(proposal(write(1, "east", "A"))), :unsigned)]
}

test "an investigation decides on its first quorum of answers, and not on late ones" {
  var cluster = Cluster(4, corrupt: 0), south = Branch("south")
  investigation = Job { record: "physics", action: :investigate }
  charged: Reply = :charges(Set.of([Charge { branch: "east", offense: :forging }]))
  for round in 1..=2 {
    _ = south.assign(investigation, cluster)
    expect south.receive(round - 1, 3, charged, stopped: Set(), cluster).is_empty()
    expect south.receive(round, 0, charged, stopped: Set(), cluster).is_empty()
    expect south.receive(round, 1, :charges(Set()), stopped: Set(), cluster).is_empty()
    expect south.receive(round, 2, :charges(Set()), stopped: Set(), cluster)
      == [:report(:investigated("physics", Set()))]
    expect south.receive(round, 3, charged, stopped: Set(), cluster).is_empty()
  }
}

fn trick_on_physics(trick: Trick) -> Job { Job { record: "physics", action: :cheat(trick) } }

// Begins a job, and has its first `rounds` rounds answered. The next reaches only some replicas.
fn Branch.run_part_way(edit self, job: Job, edit cluster: Cluster, rounds: Size, reached: [Size]) {
  var effects = @assign(job, cluster)
  for done in 0..=rounds {
    if not @is_in_a_round() { effects = @begin_job(cluster) }
    :send(round, ask) = effects.pop() else panic("it has more to ask")
    effects += @exchange(
      round,
      ask,
      edit cluster,
      if done < rounds { ask.replicas } else { reached },
    )
  }
}

test "a cancel drops every job, and late replies end neither those nor the next" {
  var cluster = Cluster(4, corrupt: 0), south = Branch("south")
  expect south.cancel(cluster) == 0
  _ = south.run(read_physics, edit cluster, [0, 1])
  _ = south.run(trick_on_physics(:forge("A")), edit cluster, [0, 1])
  expect south.cancel(cluster) == 2 and south.unfinished_jobs() == 0
  expect south.retry(stopped: Set(), cluster).is_empty()
  expect south.receive(1, 2, :newest(none), stopped: Set(), cluster).is_empty()

  effects = south.assign(read_physics, cluster)
  for replica in all_four {
    expect south.receive(1, replica, :newest(none), stopped: Set(), cluster).is_empty()
  }

  expect south.carry_out(effects, edit cluster, all_four) == [:found("physics", none)]
}

test "a cancelled release still holds back all that it hadn't finished sending" {
  var cluster = Cluster(4, corrupt: 0), east = Branch("east")
  _ = east.run(trick_on_physics(:stockpile(["A", "B"])), edit cluster, all_four)

  // Its rounds are a query, A's store, B's proposal and B's store.
  rounds = each(0..4)
  east.run_part_way(trick_on_physics(:release), edit cluster, rounds, reached: [0])
  expect east.cancel(cluster) == 1

  both: List<Outcome> = [:planted(write(1, "east", "A"), 4), :planted(write(2, "east", "B"), 4)]
  expect east.run(trick_on_physics(:release), edit cluster, all_four)
    == both.last_items(if rounds < 2 { 2 } else { 1 })
  expect east.run(trick_on_physics(:release), edit cluster, all_four).is_empty()
}

test "a trick that's cancelled once it's certified can still be released" {
  var cluster = Cluster(4, corrupt: 0), east = Branch("east")
  east.run_part_way(trick_on_physics(:abandon("A")), edit cluster, rounds: 2, reached: [])
  expect east.cancel(cluster) == 1
  expect east.run(read_physics, edit cluster, all_four) == [:found("physics", none)]
  expect east.run(trick_on_physics(:release), edit cluster, all_four)
    == [:planted(write(1, "east", "A"), 4)]
}

test "a release that runs to its end is spent, even if an outage kept it from a quorum" {
  var cluster = Cluster(4, corrupt: 0), east = Branch("east")
  _ = east.run(trick_on_physics(:abandon("A")), edit cluster, all_four)
  east.run_part_way(trick_on_physics(:release), edit cluster, rounds: 1, reached: [2, 3])
  expect east.retry(stopped: Set.of([0, 1]), cluster)
    == [:report(:planted(write(1, "east", "A"), 2))]
  expect east.run(trick_on_physics(:release), edit cluster, all_four).is_empty()
}
