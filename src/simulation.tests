import ./charges { Offense }
import ./generator { honest_branches, made_up }
import ./quorums { tolerated }
import ./samples { FaultRate, FewReplicas, proposal, write }
import ./writes { Write }

pub fn play(edit simulation: Simulation, text: Str) -> List<Event> {
  play_lines(edit simulation, script.parse(text, simulation.cluster.notary.replicas))
}

pub fn play_lines(edit simulation: Simulation, lines: [script.Line]) -> List<Event> {
  var events = List<Event>()
  for line in lines { events += simulation.run(line.steps) }
  events
}

// The tests in tests/ look inside a simulation, and drive it a message at a time, through these.

pub fn stopped_replicas(simulation: Simulation) -> read Set<Size> { simulation.stopped }

pub fn requests_in_flight(simulation: Simulation) -> List<SentRequest> {
  simulation.network.in_flight.filter_map(packet => {
    :request(request) = packet.body else return none
    SentRequest { branch: packet.branch, replica: packet.replica, request }
  })
}

pub data SentRequest { branch: Text, replica: Size, request: Request }

pub fn assign(edit simulation: Simulation, branch: Str, job: Job) { simulation.assign(branch, job) }
pub fn obey(edit simulation: Simulation, order: Order) { simulation.obey(order) }
pub fn advance(edit simulation: Simulation) -> Bool { simulation.advance() }

// What the last read gave.
fn last_read(events: [Event]) -> Write? {
  match try events.last() {
    :outcome(_, :found(_, newest)) => newest
    :outcome(_, :wrote_back(newest)) => newest
    else => none
  }
}

const rough = Faults { loss: 40, repeats: 30 }

test "reads and writes get through a rough network" (seed: u64) {
  var simulation = Simulation(Setup { replicas: each(1, 2, 4, 7), faults: rough, seed })
  events =
    play(edit simulation, "north writes physics A\nsouth writes physics B\nwest reads physics")
  expect last_read(events) == write(2, "south", "B")
  expect simulation.waiting().is_empty()
}

test "writers at the same time all finish, and readers get the newest of them" (seed: u64) {
  var simulation = Simulation(Setup { faults: rough, seed })
  events = play(edit simulation, "a writes physics A & b writes physics B & c writes physics C")
  written = events.filter_map(event => if event is :outcome(_, :wrote(it)) { it } else { none })
  expect written.size == 3
  newest = written.max_by(it => (it.number, it.writer))
  expect last_read(play(edit simulation, "d reads physics")) == newest
}

test "a write waits while two of four replicas are stopped" (seed: u64) {
  var simulation = Simulation(Setup { faults: rough, seed })
  expect play(edit simulation, "stop 1 & stop 2\nnorth writes physics A")
    == [:stopped(0), :stopped(1)]
  expect simulation.waiting() == [("north", 1)]
  written = write(1, "north", "A")
  expect play(edit simulation, "start 2")
    == [:started(1), :noticed(:certified(written)), :outcome("north", :wrote(written))]
}

test "waiting branches keep their steps through a start that isn't enough" (seed: u64) {
  var simulation = Simulation(Setup { faults: rough, seed })
  _ = play(edit simulation, "stop 1 & stop 2 & stop 3\nnorth writes physics A & south reads maths")
  _ = play(edit simulation, "start 1\nnorth reads physics")
  expect simulation.waiting() == [("north", 2), ("south", 1)]

  events = play(edit simulation, "start 3")
  expect events.count(event => event is :outcome(_, _)) == 3
  expect simulation.waiting().is_empty()
}

test "jobs end while a bare quorum runs, and wait with one replica fewer" (seed: u64) {
  (replicas, spare): (u8, Int) = each((4, 1), (7, 2), (9, 3), (13, 4))
  var simulation = Simulation(Setup { replicas, faults: rough, seed })
  for replica in 1..=spare { _ = play(edit simulation, "stop {replica}") }
  events = play(edit simulation, "north writes physics A\nsouth reads physics")
  expect last_read(events) == write(1, "north", "A")

  _ = play(edit simulation, "stop {replicas}\nsouth reads physics\nnorth writes physics B")
  expect simulation.waiting() == [("north", 1), ("south", 1)]
}

test "a stopped replica answers no request of any kind, even if it's corrupt" (seed: u64) {
  var simulation = Simulation(Setup { corrupt: each(0, 1), seed })
  _ = play(edit simulation, "stop 4\nnorth writes physics A")
  _ = simulation.finish()
  expect not simulation.cluster.notary.endorsements.any(given => given.replica == 3)

  // Each of the three rounds has four requests and three replies.
  expect simulation.network.traffic.sent == 21
}

test "a replica starts again with what it knew, and nothing that it was sent meanwhile" (
  seed: u64,
) {
  var simulation = Simulation(Setup { seed })
  for line in ["north writes physics A", "stop 1", "north writes physics B", "start 1"] {
    _ = play(edit simulation, line)
    _ = simulation.finish()
  }

  expect simulation.answer(0, "south", :query("physics")) is :newest(some(held))
    and held.write == write(1, "north", "A")
}

test "a removal during a write comes sometimes before its signature and sometimes after" {
  var written = 0, surfaced = 0
  for seed in 0..50 {
    var simulation = Simulation(Setup { seed: u64(seed) })
    events = play(edit simulation, "north writes physics A & remove north")
    written += events.count(event => event is :outcome(_, :wrote(_)))
    surfaced += simulation.audit.surfaced.size
  }

  expect 0 < surfaced <= written < 50
}

const east_forged = Set.of([Charge { branch: "east", offense: :forging }])

test "charges outlast a stop and aren't used up, and any branch may investigate" (seed: u64) {
  var simulation = Simulation(Setup { corrupt: each(0, 1), faults: rough, seed })
  _ = play(edit simulation, "north writes physics A\neast forges physics B\nremove north")
  _ = play(edit simulation, "stop 1 & stop 2 & stop 3\nstart 1 & start 2 & start 3")
  for branch in ["south", "east", "north"] {
    expect play(edit simulation, "{branch} investigates physics")
      == [:outcome(branch, :investigated("physics", east_forged))]
  }

  expect simulation.audit.is_honest("south")
}

test "an investigation takes its turn, and waits for a quorum" (seed: u64) {
  var simulation = Simulation(Setup { faults: rough, seed })
  _ = play(edit simulation, "stop 1 & stop 2")
  expect play(edit simulation, "east investigates physics & east forges physics A").is_empty()
  expect play(edit simulation, "east investigates physics").is_empty()
  expect simulation.waiting() == [("east", 3)]

  [_, before, :outcome(_, :refused(_, _)), after] = play(edit simulation, "start 2") else {
    panic("each step ends in turn")
  }

  expect before == :outcome("east", :investigated("physics", Set()))
  expect after == :outcome("east", :investigated("physics", east_forged))
}

test "an investigation waits behind a cheat's own stuck write, which holds up no other branch" {
  var simulation = Simulation(Setup {})
  _ = play(edit simulation, "east equivocates k A B\nstop 4\neast writes k A\neast investigates k")
  expect play(edit simulation, "north investigates k") is [:outcome("north", :investigated(_, _))]
  expect simulation.waiting() == [("east", 2)]
}

test "an investigation is one message each way, and leaves a half-finished write alone" (
  seed: u64,
) {
  var simulation = Simulation(Setup { corrupt: each(0, 1), seed })
  _ = play(edit simulation, "east abandons physics A\nremove east")
  _ = simulation.finish()
  before = copy simulation
  expect play(edit simulation, "north investigates physics") + simulation.finish()
    == [:outcome("north", :investigated("physics", Set()))]
  expect simulation.network.traffic.sent == before.network.traffic.sent + 8
  expect simulation.cluster.notary.endorsements == before.cluster.notary.endorsements
}

test "a cheat that accuses itself is expelled before its next step" (seed: u64) {
  var simulation = Simulation(Setup { faults: rough, seed, expels: true })
  events = play(
    edit simulation,
    "east forges physics A & east investigates physics & east writes physics B",
  )
  expect events[1..] == [
    :outcome("east", :investigated("physics", east_forged)),
    :removed("east"),
    :outcome("east", :refused(:prepare(proposal(write(1, "east", "B"))), :unsigned)),
  ]
}

test "investigations at the same time expel a branch once" (seed: u64) {
  var simulation = Simulation(Setup { faults: rough, seed, expels: true })
  _ = play(edit simulation, "east forges physics A")
  events = play(edit simulation, "north investigates physics & south investigates physics")
  expect events is [:outcome(_, _), :removed("east"), :outcome(_, _)]
}

test "with too many corrupt replicas, a framed branch is expelled like any other" (seed: u64) {
  var simulation = Simulation(Setup { corrupt: 2, seed, expels: true })
  _ = play(edit simulation, "stop 1\nnorth writes physics A")
  expect play(edit simulation, "south investigates physics") == [
    :noticed(:broken(:fair_blame, :branch("north"))),
    :outcome("south", :investigated("physics", Set.of([
      Charge { branch: "north", offense: :forging },
    ]))),
    :removed("north"),
  ]
}

test "any branch's investigation ends while a bare quorum of honest replicas runs" (
  replicas: FewReplicas,
  seed: u64,
) {
  var simulation = Simulation(Setup { replicas, corrupt: tolerated(replicas), faults: rough, seed })
  _ = play(edit simulation, "east forges physics A\nsouth reads physics\nremove south")
  for replica in quorum(replicas)..replicas { _ = play(edit simulation, "stop {replica + 1}") }
  for branch in ["north", "east", "south"] {
    expect play(edit simulation, "{branch} investigates physics")
      == [:outcome(branch, :investigated("physics", east_forged))]
  }
}

// What each honest replica would answer now, even if it's stopped.
fn Simulation.honest_answers(self, record: Str) -> List<Set<Charge>> {
  var cluster = @cluster, answers = List<Set<Charge>>()
  for replica in cluster.notary.all_replicas().filter(id => @cluster.is_honest(id)) {
    :charges(held) =
      cluster.deliver(replica, "test", :inquire(record)) else panic("it's an inquiry")
    answers.push(held)
  }

  answers
}

// Adds an investigation to each line of a made-up script, at the same time as its other steps, and
// sometimes removes an honest branch. The generator's honest branches never begin a trick.
fn with_investigations(setup: Setup, lines: Size) -> List<(List<Step>, Text)> {
  var rng = random.new(setup.seed)
  made_up(setup.replicas, lines, setup.seed).map(line => {
    var steps = line.steps
    record: Text = ["physics", "maths"][rng.below(2)]
    investigator = ["north", "cheat1", "cheat2", "inspector"][rng.below(4)]
    steps.insert(
      rng.below(steps.size + 1),
      :job(investigator, Job { record, action: :investigate }),
    )
    if rng.chance(0.1) { steps.push(:order(:remove(honest_branches[rng.below(3)]))) }
    (steps, record)
  })
}

// Checks rules 11 and 12, and returns the offenses that stood.
fn check_investigations(setup: Setup, lines: Size) -> Set<Offense> {
  var simulation = Simulation(setup), seen = Set<Offense>()
  for (steps, record) in with_investigations(setup, lines) {
    is_first_in_line = simulation.waiting().is_empty()
    before = simulation.honest_answers(record)
    events = simulation.run(steps)
    after = simulation.honest_answers(record)
    expect after.all(held => held.all(charge => not honest_branches.has(charge.branch)))

    for event in events {
      if event is :removed(branch) and honest_branches.has(branch) {
        expect steps.has(:order(:remove(branch)))
      }

      :outcome(_, :investigated(asked, standing)) = event else continue
      for charge in standing {
        expect simulation.honest_answers(asked).any(held => held.has(charge))
        expect not setup.expels or simulation.cluster.notary.removed.has(charge.branch)
        seen.add(charge.offense)
      }

      if not is_first_in_line { continue }
      for charge in before[0] {
        if before.all(held => held.has(charge)) { expect standing.has(charge) }
      }
    }
  }

  expect simulation.audit.broken.is_empty() and simulation.waiting().is_empty()
  seen
}

test "in made-up scripts no honest branch is even charged, and what all replicas hold stands" (
  replicas: FewReplicas,
  has_corrupt: Bool,
  loss: FaultRate,
  repeats: FaultRate,
  expels: Bool,
  seed: u64,
) {
  corrupt = if has_corrupt { tolerated(replicas) } else { 0 }
  setup = Setup { replicas, corrupt, faults: Faults { loss, repeats }, seed, expels }
  _ = check_investigations(setup, lines: 20)
}

test "a long made-up script has every offense stand" {
  setup = Setup { corrupt: 1, faults: Faults { loss: 10, repeats: 30 } }
  expect check_investigations(setup, lines: 300) == Set.of(Offense.all)
}

test "a cancel during a write comes at any point in it, and the next write always succeeds" {
  var seen = Set<(Size, Int)>()
  for seed in 0..100 {
    var simulation = Simulation(Setup { corrupt: 1, seed: u64(seed) })
    events = play(edit simulation, "cancel south & south writes physics A")
    some(:cancelled("south", dropped)) = events.last() else panic("the line ends with the cancel")
    expect events.count(event => event is :outcome(_, _)) == 1 - dropped

    [:outcome("south", :wrote(written))] = play(edit simulation, "south writes physics B")
        .filter(event => event is not :noticed(_)) else {
      panic("only the new write has a result")
    }

    expect written.value == "B"
      and last_read(play(edit simulation, "west reads physics")) == written
    seen.add((dropped, written.number))
  }

  // It came during the query, after that, or too late.
  expect seen == Set.of([(1, 1), (1, 2), (0, 2)])
}

test "a cancel isn't a trick, and undoes only one that hadn't begun" {
  var simulation = Simulation(Setup {})
  text =
    "stop 1 & stop 2\neast forges k A\nwest reads k & west forges k A\ncancel east & cancel west"
  expect play(edit simulation, text)[2..] == [:cancelled("east", 1), :cancelled("west", 2)]
  expect not simulation.audit.is_honest("east") and simulation.audit.is_honest("west")
}

// Adds cancels and outages to a made-up script, and makes each write's value different. The last
// line starts every replica.
fn with_cancels(setup: Setup, lines: Size) -> List<List<Step>> {
  var rng = random.new(setup.seed), writes = 0
  var script_steps = with_investigations(setup, lines).map(((steps, _)) => steps)
  for edit steps in script_steps {
    steps.retain(step => step is not :order(:remove(name)) or name != "north")
    for step in copy steps {
      if step is :job(branch, _) and rng.chance(0.3) { steps.push(:order(:cancel(branch))) }
    }

    for edit step in steps {
      if edit step is :job(_, job) and job.action is :write(_) {
        writes += 1
        job.action = :write("{writes}")
      }
    }

    if rng.chance(0.2) { steps.push(:order(:cancel(honest_branches[rng.below(3)]))) }
    if rng.chance(0.3) { steps.push(:order(:stop(rng.below(setup.replicas)))) }
    if rng.chance(0.3) { steps += start_all(setup) }
  }

  script_steps.push(start_all(setup))
  script_steps
}

fn start_all(setup: Setup) -> List<Step> {
  List.filled_by(setup.replicas, replica => Step.order(:start(replica)))
}

fn is_result_of(outcome: Outcome, job: Job) -> Bool {
  match outcome {
    :wrote(it) => job == Job { record: it.record, action: :write(it.value) }
    :refused(:prepare(it), :unsigned) => job
      == Job { record: it.write.record, action: :write(it.write.value) }
    :found(record, _) => job == Job { record, action: :read }
    :wrote_back(it) => job == Job { record: it.record, action: :read }
    :investigated(record, _) => job == Job { record, action: :investigate }
    :planted(_, _) | :refused(_, _) => false
  }
}

// Checks rule 13 against a plain queue for each branch. A trick has any number of outcomes,
// so a cheat's queue only says that it has had a step since its last cancel.
fn check_cancels(setup: Setup, lines: Size) {
  var simulation = Simulation(setup), queues = Map<Text, List<Job>>()
  for steps in with_cancels(setup, lines) {
    for step in steps {
      if step is :job(branch, job) { queues.get_or_insert(branch, []).push(job) }
    }

    for event in simulation.run(steps) {
      if event is :cancelled(branch, dropped) {
        expect steps.has(:order(:cancel(branch)))
        queue = replace(edit queues.get_or_insert(branch, []), [])
        expect branch.starts_with("cheat") or dropped == queue.size
      }

      :outcome(branch, outcome) = event else continue
      expect not queues[branch].is_empty()
      if not branch.starts_with("cheat") { expect is_result_of(outcome, queues[branch].remove(0)) }
    }

    for branch, queue in queues {
      waiting = simulation.waiting().first_where(((name, _)) => name == branch)?.1 else 0
      expect if branch.starts_with("cheat") { waiting <= queue.size } else { waiting == queue.size }
    }
  }

  expect simulation.finish().all(event => event is :noticed(_))
  expect simulation.audit.broken.is_empty() and simulation.waiting().is_empty()
  for held in simulation.honest_answers("physics") + simulation.honest_answers("maths") {
    expect held.all(charge => charge.branch.starts_with("cheat"))
  }
}

test "in made-up scripts a cancel drops just its branch's steps, and gets no honest one charged" (
  replicas: FewReplicas,
  has_corrupt: Bool,
  loss: FaultRate,
  repeats: FaultRate,
  expels: Bool,
  seed: u64,
) {
  corrupt = if has_corrupt { tolerated(replicas) } else { 0 }
  setup = Setup { replicas, corrupt, faults: Faults { loss, repeats }, seed, expels }
  check_cancels(setup, lines: 25)
}

// How many of the branch's requests in flight are for a write of any value but this one.
fn Simulation.other_writes_in_flight(self, branch: Str, value: Str) -> Size {
  @network.in_flight.count(packet => {
    packet.branch == branch
      and packet.body is :request(request)
      and request.subject() is some((_, subject))
      and subject.value != value
  })
}

// Checks rule 14 after each message. A cheat writes and cancels, and loses its key by an order or
// by anyone's investigation. Each cancel changes the value that it writes. It never reads, since a
// reader may write back any write.
fn Simulation.check_sending_without_key(edit self, cheat: Str, edit rng: Rng) {
  record = "key_of_{cheat}"
  _ = play(edit self, "{cheat} forges {record} X")
  var cancels = 0
  for _ in 0..150 {
    before = @other_writes_in_flight(cheat, "{cancels}")
    match rng.below(100) {
      0..=5 => @assign(cheat, Job { record, action: :write("{cancels}") })
      6 | 7 => @assign(cheat, Job { record, action: :investigate })
      8 => @assign("inspector", Job { record, action: :investigate })
      9 => @obey(:remove(cheat))
      10..=13 => {
        @obey(:cancel(cheat))
        cancels += 1
        continue
      }
      else => _ = @advance()
    }

    if @cluster.notary.removed.has(cheat) {
      expect @other_writes_in_flight(cheat, "{cancels}") <= before
    }
  }
}

test "a branch sends nothing for a cancelled write once it has lost its key, in any way" (
  loss: FaultRate,
  repeats: FaultRate,
  seed: u64,
) {
  setup = Setup { replicas: each(1, 2, 4), faults: Faults { loss, repeats }, seed, expels: true }
  var simulation = Simulation(setup), rng = random.new(seed)
  for cheat in 0..10 {
    simulation.check_sending_without_key("cheat{cheat}", edit rng)
  }
}
