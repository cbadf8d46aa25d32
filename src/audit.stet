// Watches a run from outside, and checks the rules on what really happened. It keeps its own count
// of endorsements, so it doesn't depend on what any replica or branch believes.
import ./charges { Charge, charged_branches }
import ./writes { Stage, Write }

pub type Finding =
  | certified(Write)
  | surfaced(Write)  // It was unfinished when its writer was removed, and can now be read.
  | broken(Rule, Affected)

// The write at which a rule was broken, or the branch that was wronged.
pub type Affected = write(Write) | branch(Text)

pub table Rule | wording: Str {
  one_value    | "two values never earn certificates for one version and writer"
  next_number  | "a new number is exactly one above a certified one"
  one_late     | "at most one of a removed writer's writes to a record surfaces"
  in_turn      | "a writer finishes each write before it earns another certificate"
  no_way_back  | "a read or a write never goes back before one that has ended"
  own_name     | "a write is only certified if its own writer proposed it"
  served       | "an honest branch is never refused, or kept waiting while an honest quorum runs"
  fair_blame   | "a branch that has begun no trick is never accused"
}

// A record and a writer.
type Series = (Text, Text)

pub type Audit {
  quorum: Size,
  proposed: Set<Write> = Set(),  // by their own writers
  signers: Map<(Stage, Write), Set<Size>> = Map(),
  pub readonly certified: List<Write> = [],
  versions: Set<(Series, Int)> = Set(),    // those that are certified
  highest_number: Map<Text, Int> = Map(),  // by record
  writers: Map<Text, Set<Text>> = Map(),   // those with certified writes, by record
  highest_write: Map<Series, Write> = Map(),
  finished: Map<Write, Size> = Map(),  // how many writes had finished before each one did
  removed: Map<Text, Size> = Map(),    // how many writes had finished when each branch was removed
  cheats: Set<Text> = Set(),           // the branches that have begun a trick
  pub readonly surfaced: Set<Write> = Set(),
  surfaced_series: Set<Series> = Set(),
  settled: Map<Text, Write> = Map(),  // the newest write to each record that's finished or read
  floors: Map<Text, Write?> = Map(),  // what was settled when each branch's job began
  pub readonly accusations: Set<Charge> = Set(),  // by any investigation, over any record
  pub readonly broken: Set<Rule> = Set(),
  findings: List<Finding> = [],
}

pub fn Audit.new(quorum: Size) -> Audit { Audit { quorum } }

// Returns what it has found since the last call.
pub fn Audit.take_findings(edit self) -> List<Finding> { replace(edit @findings, []) }

pub fn Audit.is_finished(self, write: Write) -> Bool { @finished.has(write) }

pub fn Audit.is_removed(self, branch: Str) -> Bool { @removed.has(branch) }

// A branch is honest until it begins a trick or is removed.
pub fn Audit.is_honest(self, branch: Str) -> Bool {
  not @cheats.has(branch) and not @removed.has(branch)
}

// The branches that have a certified write to the record, and have begun no trick.
pub fn Audit.innocent_writers(self, record: Str) -> List<Text> {
  writers = @writers.get(record) else return []
  writers.keys().filter(writer => not @cheats.has(writer))
}

pub fn Audit.note_proposal(edit self, sender: Str, write: Write) {
  if write.writer == sender { @proposed.add(write) }
}

pub fn Audit.note_endorsement(edit self, replica: Size, stage: Stage, write: Write) {
  // A request that the network repeats changes nothing in the report.
  claim if (old @signers).get((stage, write)) is some(earlier) and earlier.has(replica) {
    @findings == old @findings and @surfaced == old @surfaced and @broken == old @broken
  }

  edit signers = @signers.get_or_insert((stage, write), Set())
  if signers.has(replica) { return }
  signers.add(replica)
  completes_quorum = signers.size == @quorum

  // A corrupt replica may say that it stored anything, but a reader needs a certificate.
  if stage is :stored and @is_certified(write) and @is_ahead(write) { @note_visible(write) }

  if not completes_quorum { return }
  match stage {
    :approved => @note_certificate(write)
    :stored => {
      @finished[write] = @finished.size
      @settle(write)
    }
  }
}

pub fn Audit.note_removal(edit self, branch: Str) {
  // A removal is for good, so a second one doesn't move its time.
  claim @removed.get(branch) == ((old @removed).get(branch) else @finished.size)

  if not @removed.has(branch) { @removed[branch] = @finished.size }
}

pub fn Audit.note_start(edit self, branch: Str, record: Str) {
  @floors[branch] = @settled.get(record)
}

pub fn Audit.note_trick(edit self, branch: Str) { @cheats.add(branch) }

pub fn Audit.note_refusal(edit self, branch: Str) { @note_hold_up(branch) }

// The branch can get no further, with this many honest replicas running.
pub fn Audit.note_stall(edit self, branch: Str, honest_running: Size) {
  if honest_running >= @quorum { @note_hold_up(branch) }
}

// `found` is none if the record was read as blank.
pub fn Audit.note_read(edit self, branch: Str, found: Write?) {
  if @floors[branch] is some(floor) and (found is not some(write) or floor.is_newer_than(write)) {
    @note_breach(:no_way_back, :write(floor))
  }

  if found is some(write) {
    @note_visible(write)
    @settle(write)
  }
}

pub fn Audit.note_write(edit self, branch: Str, write: Write) {
  if @floors[branch] is some(floor) and not write.is_newer_than(floor) {
    @note_breach(:no_way_back, :write(floor))
  }

  @settle(write)
}

// A removed branch isn't honest, but accusing it is still false unless it has begun a trick.
pub fn Audit.note_accusations(edit self, standing: Set<Charge>) {
  @accusations.add_all(standing)
  for branch in charged_branches(standing) {
    if not @cheats.has(branch) { @note_breach(:fair_blame, :branch(branch)) }
  }
}

fn Audit.note_certificate(edit self, write: Write) {
  @certified.push(write)
  @writers.get_or_insert(write.record, Set()).add(write.writer)
  @findings.push(:certified(write))
  if not @proposed.has(write) { @note_breach(:own_name, :write(write)) }

  series = (write.record, write.writer)
  if @versions.has((series, write.number)) { @note_breach(:one_value, :write(write)) }
  @versions.add((series, write.number))

  highest = @highest_number.get(write.record) else 0
  if write.number - 1 > highest { @note_breach(:next_number, :write(write)) }
  @highest_number[write.record] = max(highest, write.number)

  rival = @highest_write.get_or_insert(series, write)
  if rival.number == write.number { return }
  (lower, higher) = if rival.number < write.number { (rival, write) } else { (write, rival) }
  if not @is_finished(lower) { @note_breach(:in_turn, :write(higher)) }
  @highest_write[series] = higher
}

// Notes that a reader could get this write, or has got it.
fn Audit.note_visible(edit self, write: Write) {
  removed_at = @removed.get(write.writer) else return
  was_finished = @finished.get(write) is some(finished_at) and finished_at < removed_at
  if was_finished or @surfaced.has(write) { return }

  @surfaced.add(write)
  @findings.push(:surfaced(write))
  series = (write.record, write.writer)
  if @surfaced_series.has(series) { @note_breach(:one_late, :write(write)) }
  @surfaced_series.add(series)
}

fn Audit.is_certified(self, write: Write) -> Bool {
  @signers.get((:approved, write)) is some(signers) and signers.size >= @quorum
}

fn Audit.is_ahead(self, write: Write) -> Bool {
  @settled.get(write.record) is not some(settled) or write.is_newer_than(settled)
}

fn Audit.settle(edit self, write: Write) {
  if @is_ahead(write) { @settled[write.record] = write }
}

fn Audit.note_hold_up(edit self, branch: Str) {
  if @is_honest(branch) { @note_breach(:served, :branch(branch)) }
}

fn Audit.note_breach(edit self, rule: Rule, affected: Affected) {
  @broken.add(rule)
  @findings.push(:broken(rule, affected))
}
