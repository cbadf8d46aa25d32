// How a run deals with a rough network, outages and removals. The other subjects have files of
// their own in tests/, which share the helpers here.
import ./samples { write }
import ./writes { Write }

pub fn play(edit simulation: Simulation, text: Str) -> List<Event> {
  play_lines(edit simulation, script.parse(text, simulation.cluster.notary.replicas))
}

pub fn play_lines(edit simulation: Simulation, lines: [script.Line]) -> List<Event> {
  var events = List<Event>()
  for line in lines { events += simulation.run(line.steps) }
  events
}

// The tests in tests/ look inside a simulation, and drive it a message at a time, through these.

pub fn cluster_of(simulation: Simulation) -> read Cluster { simulation.cluster }
pub fn stopped_replicas(simulation: Simulation) -> read Set<Size> { simulation.stopped }

pub fn requests_in_flight(simulation: Simulation) -> List<SentRequest> {
  simulation.network.in_flight.filter_map(packet => {
    :request(request) = packet.body else return none
    SentRequest { branch: packet.branch, replica: packet.replica, request }
  })
}

pub data SentRequest { branch: Text, replica: Size, request: Request }

pub fn assign(edit simulation: Simulation, branch: Str, job: Job) { simulation.assign(branch, job) }
pub fn obey(edit simulation: Simulation, order: Order) { simulation.obey(order) }
pub fn advance(edit simulation: Simulation) -> Bool { simulation.advance() }

// What the last read gave.
pub fn last_read(events: [Event]) -> Write? {
  match try events.last() {
    :outcome(_, :found(_, newest)) => newest
    :outcome(_, :wrote_back(newest)) => newest
    else => none
  }
}

pub const rough = Faults { loss: 40, repeats: 30 }

test "reads and writes get through a rough network" (seed: u64) {
  var simulation = Simulation(Setup { replicas: each(1, 2, 4, 7), faults: rough, seed })
  events =
    play(edit simulation, "north writes physics A\nsouth writes physics B\nwest reads physics")
  expect last_read(events) == write(2, "south", "B")
  expect simulation.waiting().is_empty()
}

test "writers at the same time all finish, and readers get the newest of them" (seed: u64) {
  var simulation = Simulation(Setup { faults: rough, seed })
  events = play(edit simulation, "a writes physics A & b writes physics B & c writes physics C")
  written = events.filter_map(event => if event is :outcome(_, :wrote(it)) { it } else { none })
  expect written.size == 3
  newest = written.max_by(it => (it.number, it.writer))
  expect last_read(play(edit simulation, "d reads physics")) == newest
}

test "a write waits while two of four replicas are stopped" (seed: u64) {
  var simulation = Simulation(Setup { faults: rough, seed })
  expect play(edit simulation, "stop 1 & stop 2\nnorth writes physics A")
    == [:stopped(0), :stopped(1)]
  expect simulation.waiting() == [("north", 1)]
  written = write(1, "north", "A")
  expect play(edit simulation, "start 2")
    == [:started(1), :noticed(:certified(written)), :outcome("north", :wrote(written))]
}

test "waiting branches keep their steps through a start that isn't enough" (seed: u64) {
  var simulation = Simulation(Setup { faults: rough, seed })
  _ = play(edit simulation, "stop 1 & stop 2 & stop 3\nnorth writes physics A & south reads maths")
  _ = play(edit simulation, "start 1\nnorth reads physics")
  expect simulation.waiting() == [("north", 2), ("south", 1)]

  events = play(edit simulation, "start 3")
  expect events.count(event => event is :outcome(_, _)) == 3
  expect simulation.waiting().is_empty()
}

test "jobs end while a bare quorum runs, and wait with one replica fewer" (seed: u64) {
  (replicas, spare): (u8, Int) = each((4, 1), (7, 2), (9, 3), (13, 4))
  var simulation = Simulation(Setup { replicas, faults: rough, seed })
  for replica in 1..=spare { _ = play(edit simulation, "stop {replica}") }
  events = play(edit simulation, "north writes physics A\nsouth reads physics")
  expect last_read(events) == write(1, "north", "A")

  _ = play(edit simulation, "stop {replicas}\nsouth reads physics\nnorth writes physics B")
  expect simulation.waiting() == [("north", 1), ("south", 1)]
}

test "a stopped replica answers no request of any kind, even if it's corrupt" (seed: u64) {
  var simulation = Simulation(Setup { corrupt: each(0, 1), seed })
  _ = play(edit simulation, "stop 4\nnorth writes physics A")
  _ = simulation.finish()
  expect not simulation.cluster.notary.endorsements.any(given => given.replica == 3)

  // Each of the three rounds has four requests and three replies.
  expect simulation.network.traffic.sent == 21
}

test "a replica starts again with what it knew, and nothing that it was sent meanwhile" (
  seed: u64,
) {
  var simulation = Simulation(Setup { seed })
  for line in ["north writes physics A", "stop 1", "north writes physics B", "start 1"] {
    _ = play(edit simulation, line)
    _ = simulation.finish()
  }

  expect simulation.answer(0, "south", :query("physics")) is :newest(some(held))
    and held.write == write(1, "north", "A")
}

test "a removal during a write comes sometimes before its signature and sometimes after" {
  var written = 0, surfaced = 0
  for seed in 0..50 {
    var simulation = Simulation(Setup { seed: u64(seed) })
    events = play(edit simulation, "north writes physics A & remove north")
    written += events.count(event => event is :outcome(_, :wrote(_)))
    surfaced += simulation.audit.surfaced.size
  }

  expect 0 < surfaced <= written < 50
}
