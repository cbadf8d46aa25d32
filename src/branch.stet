// The rules that a branch follows. It does one job at a time, in rounds.
// - A write queries a quorum for the newest certificate, has the next version approved, and then
//   has it stored.
// - A read queries a quorum, and has the newest write stored if that looks half finished.
import ./cluster { Cluster }
import ./notary { Notary }
import ./replica { Refusal, Reply, Request }
import ./round { Ask, Round }
import ./writes { Evidence, Proposal, Write }

pub type Action = read | write(value: Text)
pub data Job { record: Text, action: Action }

pub type Outcome =
  | wrote(Write)
  | found(record: Text, newest: Write?)
  | wrote_back(Write)  // A read found this write, and had it stored before returning it.
  | refused(Request, Refusal)

// What a branch wants done. Replies have to come back with the number of the round that asked.
pub type Effect = began(record: Text) | send(round: Int, Ask) | report(Outcome)

pub type Branch {
  name: Text,
  jobs: Deque<Job> = Deque(),  // The first is under way.
  round: Round? = none,
  round_number: Int = 0,
  receipts: Map<Text, Evidence> = Map(),  // for its last write to each record
}

pub fn Branch.new(name: Str) -> Branch { Branch { name } }

pub fn Branch.unfinished_jobs(self) -> Size { @jobs.size }

pub fn Branch.assign(edit self, job: Job, cluster: Cluster) -> List<Effect> {
  @jobs.push_back(job)
  if @jobs.size == 1 { @begin_job(cluster.notary) } else { [] }
}

pub fn Branch.receive(
  edit self,
  round_number: Int,
  replica: Size,
  reply: Reply,
  cluster: Cluster,
) -> List<Effect> {
  if round_number != @round_number { return [] }
  edit round = @round else return []
  round.receive(replica, reply, cluster.notary)
  is_over = round.has_quorum(cluster.notary) or round.is_hopeless(cluster.notary)
  if is_over { @end_round(cluster) } else { [] }
}

// Asks again each running replica that hasn't answered, in case a message was lost.
pub fn Branch.retry(self, stopped: Set<Size>) -> List<Effect> {
  some(round) = @round else return []
  replicas = round.unanswered.keys().filter(replica => not stopped.has(replica))
  if replicas.is_empty() { return [] }
  [:send(@round_number, Ask { request: round.request, replicas })]
}

fn Branch.begin_job(edit self, notary: Notary) -> List<Effect> {
  job = @jobs.first() else return []
  var effects: List<Effect> = [:began(job.record)]
  effects += @begin_round(Ask.everyone(:query(job.record), notary))
  effects
}

fn Branch.end_job(edit self, outcome: Outcome, notary: Notary) -> List<Effect> {
  _ = @jobs.pop_front()
  var effects: List<Effect> = [:report(outcome)]
  effects += @begin_job(notary)
  effects
}

fn Branch.begin_round(edit self, ask: Ask) -> List<Effect> {
  @round = Round(ask)
  @round_number += 1
  [:send(@round_number, ask)]
}

fn Branch.end_round(edit self, cluster: Cluster) -> List<Effect> {
  notary = cluster.notary
  round = @round.take() else panic("a round is under way")
  @keep_receipt(round, notary)
  next = if not round.has_quorum(notary) and refusal_of(round) is some(refused) {
    Next.done(refused)
  } else {
    match @jobs[0].action {
      :read => next_in_read(@jobs[0].record, round, notary)
      :write(value) => @next_in_write(value, round)
    }
  }

  match next {
    :ask(request) => @begin_round(Ask.everyone(request, notary))
    :done(outcome) => @end_job(outcome, notary)
  }
}

// What to do once a quorum has answered.
type Next = ask(Request) | done(Outcome)

fn next_in_read(record: Str, round: Round, notary: Notary) -> Next {
  if round.request is :store(certificate) { return :done(:wrote_back(certificate.write)) }
  if round.half_finished(notary) is some(certificate) { return :ask(:store(certificate)) }
  :done(:found(record, round.newest?.write))
}

fn Branch.next_in_write(self, value: Str, round: Round) -> Next {
  match round.request {
    :query(record) => :ask(:prepare(@proposal(record, value, base: round.newest)))
    :prepare(_) => :ask(:store(round.evidence() else panic("a proposal has a subject")))
    :store(certificate) => :done(:wrote(certificate.write))
  }
}

fn Branch.proposal(self, record: Str, value: Str, base: Evidence?) -> Proposal {
  number = if base is some(certificate) { certificate.write.number + 1 } else { 1 }
  write = Write { record, number, writer: @name, value }
  Proposal { write, base, receipt: @receipts.get(record) }
}

fn Branch.keep_receipt(edit self, round: Round, notary: Notary) {
  if round.request is not :store(_) or not round.has_quorum(notary) { return }
  receipt = round.evidence() else panic("a store has a subject")
  write = receipt.write
  if write.writer != @name { return }
  if @receipts.get(write.record) is not some(kept) or write.is_newer_than(kept.write) {
    @receipts[write.record] = receipt
  }
}

fn refusal_of(round: Round) -> Outcome? { :refused(round.request, try round.commonest_refusal()) }
