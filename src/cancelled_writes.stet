// How a branch finishes a cancelled write.
//
// A cancel can't take back what was sent. Once a write is past its opening query, replicas may have
// approved it, and would take a different proposal from its writer for cheating. So the branch
// keeps the request that the cancel cut short, and its next write to that record finishes the
// cancelled one first. That reports nothing. Once the cancelled write is stored or given up, the
// branch is left with no round, so the new write begins afresh with its own query.
part of branch

// A cancel has cut short a write, perhaps while it was finishing an earlier one.
fn Branch.keep_cancelled_write(edit self, record: Str, request: Request) {
  if request is not :query(_) { @cancelled_writes[record] = request }
  @stop_finishing()
}

// A new receipt for the record frees the branch to write again. It can get one without finishing
// the cancelled write as above, by writing that back in a read, or by a trick.
fn Branch.forget_cancelled_write(edit self, record: Str) {
  _ = @cancelled_writes.swap_remove(record)
}

// Returns the request to send again, if the job has to finish a cancelled write first.
fn Branch.resume_cancelled_write(edit self, job: Job, notary: Notary) -> Request? {
  if job.action is not :write(_) or not @may_finish(notary) { return none }
  request = try @cancelled_writes.swap_remove(job.record)
  @is_finishing_cancelled_write = true
  request
}

// A round for a cancelled write has ended. If that approved the write, it's stored next.
fn Branch.continue_cancelled_write(edit self, round: Round, notary: Notary) -> List<Effect> {
  if round.request is :prepare(_) and round.has_quorum(notary) and @may_finish(notary) {
    return @begin_round(Ask.everyone(store_of(round), notary))
  }

  @stop_finishing()
  []
}

// After a timeout, gives up the cancelled write if the branch has lost its key or is stuck, and
// returns whether it did. A cheat may have split the replicas over that write, so once one has
// refused it, the cheat doesn't wait for stopped ones.
fn Branch.give_up_cancelled_write(edit self, stopped: Set<Size>, notary: Notary) -> Bool {
  if not @is_finishing_cancelled_write { return false }
  is_stuck = @has_cheated
    and @round is some(round)
    and stopped.has_all(round.unanswered)
    and round.commonest_refusal() is not none
  if @may_finish(notary) and not is_stuck { return false }
  @stop_finishing()
  true
}

// Without its key, the branch could never write over the cancelled value (rule 14 of NOTES.md).
fn Branch.may_finish(self, notary: Notary) -> Bool { not notary.removed.has(@name) }

fn Branch.stop_finishing(edit self) {
  @round = none
  @is_finishing_cancelled_write = false
}
