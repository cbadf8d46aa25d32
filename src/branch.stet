// The rules that a branch follows. It does one job at a time, in rounds.
// - A write queries a quorum for the newest certificate, has the next version approved, and then
//   has it stored. It may first finish a cancelled write, as cancelled_writes.stet explains.
// - A read queries a quorum, and has the newest write stored if that looks half finished.
// - An investigation asks a quorum for their charges, and reports those that stand.
// - A cheat sends what cheats.stet plans for it.
part cancelled_writes
part proofs/branch/promises
part proofs/branch/reads_never_go_back
part proofs/branch/honest_service
part proofs/branch/fair_accusations

import ./charges { Charge }
import ./cheats { Trick }
import ./cluster {
  Cluster, is_fair, is_granted, shows_real_receipt, shows_version_before, signs_in_turn,
}
import ./notary { Notary }
import ./replica { Refusal, Reply, Request }
import ./round {
  Ask, Round, common_charge_stands, honest_replicas_decide, query_misses_nothing,
  quorum_earns_evidence, standing_charge_is_held,
}
import ./writes { Evidence, Proposal, Write, is_at_least }

pub type Action = read | write(value: Text) | investigate | cheat(Trick)
pub data Job { record: Text, action: Action }

pub type Outcome =
  | wrote(Write)
  | found(record: Text, newest: Write?)
  | wrote_back(Write)  // A read found this write, and had it stored before returning it.
  | planted(Write, replicas: Size)  // A cheat had this write stored.
  | refused(Request, Refusal)
  | investigated(record: Text, standing: Set<Charge>)

// What a branch wants done. Replies have to come back with the number of the round that asked.
pub type Effect = began(Job) | send(round: Int, Ask) | report(Outcome)

pub type Branch {
  pub readonly name: Text,
  jobs: Deque<Job> = Deque(),  // It's the first one's turn.
  round: Round? = none,
  round_number: Int = 0,
  receipts: Map<Text, Evidence> = Map(),         // for its last write to each record
  plan: Deque<Ask> = Deque(),                    // the rest of a trick
  held_back: Map<Text, Deque<Ask>> = Map(),      // what tricks have kept for later, by record
  cancelled_writes: Map<Text, Request> = Map(),  // what each was asking for, by record
  is_finishing_cancelled_write: Bool = false,    // whether the round is for one of those
  has_cheated: Bool = false,
  began: ProofOnly<Cluster?> = proof_only(none),  // the cluster, when the job under way began
}

pub fn Branch.new(name: Str) -> Branch {
  claim not result.has_cheated

  Branch { name }
}

pub fn Branch.unfinished_jobs(self) -> Size { @jobs.size }

pub fn Branch.is_in_a_round(self) -> Bool { @round is not none }

pub fn Branch.assign(edit self, job: Job, cluster: Cluster) -> List<Effect> {
  proved require @is_sound(cluster)
  claim @keeps_promises(old self, result, cluster)
  claim @has_queued(old self, job)

  @jobs.push_back(job)
  if @jobs.size == 1 { @begin_job(cluster) } else { [] }
}

pub fn Branch.receive(
  edit self,
  round_number: Int,
  replica: Size,
  reply: Reply,
  stopped: Set<Size>,
  cluster: Cluster,
) -> List<Effect> {
  proved require @is_sound(cluster), @may_be_answered(round_number, replica, reply)
  proved require @is_answered_fairly(round_number, replica, reply, cluster)
  proved require @is_told_the_truth(round_number, replica, reply, cluster)
  claim @keeps_promises(old self, result, cluster)
  claim @loses_no_job(old self, result)

  // A reply to a round that has ended, or was cancelled, comes to nothing.
  claim if (old self).request_of(round_number) is none {
    result.is_empty() and identical(self, old self)
  }

  if round_number != @round_number { return [] }
  if edit @round is some(round) { round.receive(replica, reply, cluster.notary) }
  if @is_round_over(cluster.notary) { @end_round(stopped, cluster) } else { [] }
}

// Asks again each running replica that hasn't answered, in case a message was lost. If only
// stopped ones are left, an honest branch goes on waiting, and a cheat moves on.
pub fn Branch.retry(edit self, stopped: Set<Size>, cluster: Cluster) -> List<Effect> {
  proved require @is_sound(cluster)
  claim @keeps_promises(old self, result, cluster)
  claim @loses_no_job(old self, result)

  if @give_up_cancelled_write(stopped, cluster.notary) { return [] }
  some(round) = @round else return []
  replicas = round.unanswered.keys().filter(replica => not stopped.has(replica))
  if not replicas.is_empty() {
    return [:send(@round_number, Ask { request: round.request, replicas })]
  }

  if @waits_for_all(round) { @end_round(stopped, cluster) } else { [] }
}

// Drops all its jobs, and returns how many there were. Late replies find no round to count them.
pub fn Branch.cancel(edit self, cluster: Cluster) -> Size {
  proved require @is_sound(cluster)
  claim @keeps_promises(old self, [], cluster)
  claim result == (old @jobs).size and @jobs.size == 0 and @round is none

  if @round.take() is some(round) {
    job = @jobs[0]
    match job.action {
      :write(_) => @keep_cancelled_write(job.record, round.request)
      :cheat(:release) => @hold_back_again(job.record, round.request, cluster.notary)
      :read | :investigate | :cheat(_) => {}
    }
  }

  @plan.clear()
  replace(edit @jobs, Deque()).size
}

// A release that's cut short still holds back the request under way, and those after it.
fn Branch.hold_back_again(edit self, record: Str, request: Request, notary: Notary) {
  if request is :query(_) { return }
  @plan.push_front(Ask.everyone(request, notary))
  @held_back[record] = replace(edit @plan, Deque())
}

fn Branch.is_round_over(self, notary: Notary) -> Bool {
  some(round) = @round else return false
  if @waits_for_all(round) { return round.unanswered.is_empty() }
  round.has_quorum(notary) or round.is_hopeless(notary)
}

// Begins the job whose turn it is, if there is one. A job that ends leaves this call to the caller,
// who first acts on its report. That may take the branch's key, and so change how the next begins.
pub fn Branch.begin_job(edit self, cluster: Cluster) -> List<Effect> {
  proved require not @is_in_a_round(), @is_sound(cluster)
  claim @keeps_promises(old self, result, cluster)
  claim result.all(effect => effect is not :report(_))
  claim identical(@jobs, old @jobs)

  job = @jobs.first() else return []
  @began = proof_only(cluster)
  @has_cheated = @has_cheated or job.action is :cheat(_)
  request = @resume_cancelled_write(job, cluster.notary) else job.opening()
  var effects: List<Effect> = [:began(job)]
  effects += @begin_round(Ask.everyone(request, cluster.notary))
  effects
}

fn Job.opening(self) -> Request {
  if @action is :investigate { :inquire(@record) } else { :query(@record) }
}

fn Branch.begin_round(edit self, ask: Ask) -> List<Effect> {
  @round = Round(ask)
  @round_number += 1
  [:send(@round_number, ask)]
}

fn Branch.end_round(edit self, stopped: Set<Size>, cluster: Cluster) -> List<Effect> {
  proved require @is_sound(cluster)
  proved require @round is some(over) and (@waits_for_all(over) or @is_round_over(cluster.notary))
  claim @keeps_promises(old self, result, cluster)
  claim @loses_no_job(old self, result)

  proof round_ends_in_order(self, cluster)
  proof round_is_won(self, cluster)
  proof inquiry_is_just(self, cluster)
  proof stored_write_was_signed(self, cluster)
  round = @round.take() else panic("a round is under way")
  @keep_receipt(round, cluster.notary)
  if @is_finishing_cancelled_write { return @continue_cancelled_write(round, cluster.notary) }

  next = @next_in_job(round, stopped, cluster)
  var effects = List<Effect>()
  if next.outcome is some(outcome) { effects.push(:report(outcome)) }
  if next.ask is some(ask) { effects += @begin_round(ask) } else { _ = @jobs.pop_front() }
  effects
}

// What a round leads to. The job ends if there's nothing more to ask.
type Next { outcome: Outcome? = none, ask: Ask? = none }

fn Next.asking(request: Request, notary: Notary) -> Next {
  Next { ask: Ask.everyone(request, notary) }
}

fn Branch.next_in_job(edit self, round: Round, stopped: Set<Size>, cluster: Cluster) -> Next {
  job = @jobs[0]
  notary = cluster.notary
  match job.action {
    :cheat(trick) => @next_in_trick(trick, round, stopped, cluster)
    _ if refusal_of(round, notary) is some(refused) => Next { outcome: refused }
    :read => next_in_read(job.record, round, notary)
    :write(value) => @next_in_write(value, round, notary)
    :investigate => Next { outcome: :investigated(job.record, round.standing_charges(notary)) }
  }
}

fn next_in_read(record: Str, round: Round, notary: Notary) -> Next {
  if round.request is :store(certificate) {
    return Next { outcome: :wrote_back(certificate.write) }
  }

  if round.half_finished(notary) is some(certificate) {
    return Next.asking(:store(certificate), notary)
  }

  Next { outcome: :found(record, round.newest?.write) }
}

fn Branch.next_in_write(self, value: Str, round: Round, notary: Notary) -> Next {
  match round.request {
    :query(record) => Next.asking(:prepare(@proposal(record, value, base: round.newest)), notary)
    :prepare(_) => Next.asking(store_of(round), notary)
    :store(certificate) => Next { outcome: :wrote(certificate.write) }
    :inquire(_) => panic("a write makes no inquiry")
  }
}

fn store_of(approved: Round) -> Request {
  :store(approved.evidence() else panic("a proposal's round has evidence"))
}

// A cheat queries as anyone would, and then goes through its plan whatever the replies are.
fn Branch.next_in_trick(
  edit self,
  trick: Trick,
  round: Round,
  stopped: Set<Size>,
  cluster: Cluster,
) -> Next {
  if round.request is :query(record) {
    honest = @proposal(record, value: "", base: round.newest)
    edit held_back = @held_back.get_or_insert(record, Deque())
    @plan = cheats.plan(trick, honest, edit held_back, stopped, cluster)
  }

  Next {
    outcome: refusal_of(round, cluster.notary) else planting_of(round),
    ask: @plan.pop_front(),
  }
}

// A cheat waits for every replica that it asked, so that its requests arrive in the planned order.
fn Branch.waits_for_all(self, round: Round) -> Bool {
  @jobs[0].action is :cheat(_) and round.request is not :query(_)
}

fn Branch.proposal(self, record: Str, value: Str, base: Evidence?) -> Proposal {
  number = if base is some(certificate) { certificate.write.number + 1 } else { 1 }
  write = Write { record, number, writer: @name, value }
  Proposal { write, base, receipt: @receipts.get(record) }
}

fn Branch.keep_receipt(edit self, round: Round, notary: Notary) {
  if round.request is not :store(_) or not round.has_quorum(notary) { return }
  receipt = round.evidence() else panic("a store's round has evidence")
  write = receipt.write
  if write.writer != @name { return }
  if @receipts.get(write.record) is not some(kept) or write.is_newer_than(kept.write) {
    @receipts[write.record] = receipt
    @forget_cancelled_write(write.record)
  }
}

fn refusal_of(round: Round, notary: Notary) -> Outcome? {
  if round.has_quorum(notary) { return none }
  :refused(round.request, try round.commonest_refusal())
}

fn planting_of(round: Round) -> Outcome? {
  :store(certificate) = round.request else return none
  :planted(certificate.write, round.agreed.size)
}
