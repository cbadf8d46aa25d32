// What branches do for rule 5 of NOTES.md, that a read never goes back.
part of branch

// A read gives nothing older than a write or a read that ended before it began, and a write takes a
// newer version than they gave. `first` and `second` are the branches as their jobs end.
pub proof fn jobs_never_go_back(
  first: Branch,
  first_outcome: Outcome,
  first_end: Cluster,
  second: Branch,
  second_outcome: Outcome,
  second_end: Cluster,
) {
  require first.may_report(first_outcome, first_end), second.may_report(second_outcome, second_end)
  require second_end.has_few_corrupt()
  require second.began is some(began) and began.follows(first_end) and second_end.follows(began)
  claim if first_outcome.result() is some(floor) {
    match second_outcome {
      :found(record, newest) => if record == floor.record { is_at_least(newest, floor) }
      :wrote_back(newest) => if newest.record == floor.record { is_at_least(newest, floor) }
      :wrote(write) => if write.record == floor.record { write.number > floor.number }
      :planted(_, _) | :refused(_, _) | :investigated(_, _) => true
    }
  }

  if second.began is some(began) { cluster.evidence_lasts(first_end, began) }
}

// The write that a read or a write ended with.
spec fn Outcome.result(self) -> Write? {
  match self {
    :found(_, newest) => newest
    :wrote(write) | :wrote_back(write) => write
    :planted(_, _) | :refused(_, _) | :investigated(_, _) => none
  }
}

spec fn Branch.reports_in_order(self, effects: [Effect], now: Cluster) -> Bool {
  every effect in effects {
    if effect is :report(outcome) { @may_report(outcome, now) }
  }
}

// A job's result is finished by now, and is what the job asked for.
pub spec fn Branch.may_report(self, outcome: Outcome, now: Cluster) -> Bool {
  if not now.has_few_corrupt() { return true }
  if outcome.result() is some(write) and not now.is_finished(write) { return false }
  match outcome {
    :found(record, newest) => @may_read(newest) and record == @jobs[0].record
    :wrote_back(newest) => @may_read(newest)
    :wrote(write) => @may_write(write)
    :investigated(record, standing) => @may_accuse(record, standing, now)
    :planted(_, _) | :refused(_, _) => true
  }
}

// The job is a read, and this is no older than what was finished when it began.
spec fn Branch.may_read(self, newest: Write?) -> Bool {
  began = @began else return false
  @jobs.size > 0
    and @jobs[0].action is :read
    and (newest is not some(write) or write.record == @jobs[0].record)
    and began.has_finished_nothing_after(@jobs[0].record, newest)
}

// The job is to write this value, and the number is above any that was finished when it began.
spec fn Branch.may_write(self, write: Write) -> Bool {
  began = @began else return false
  @jobs.size > 0
    and @jobs[0].action == :write(write.value)
    and write.record == @jobs[0].record
    and write.writer == @name
    and every earlier: Write {
      if began.is_finished(earlier) and earlier.record == write.record {
        earlier.number < write.number
      }
    }
}

// `began` doesn't date from an earlier job.
spec fn Branch.marks_beginning(self, effects: [Effect], now: Cluster) -> Bool {
  every effect in effects {
    if effect is :began(job) {
      @began is some(began) and identical(began, now) and @jobs.size > 0 and @jobs[0] == job
    }
  }
}

// An honest job's round is on its way to a result that it may report. One that's for a cancelled
// write reports none.
spec fn Branch.is_in_order(self, round: Round, began: Cluster) -> Bool {
  if @is_finishing_cancelled_write {
    return round.is_up_to_date(began) and @jobs.first()?.action is some(:write(_))
  }

  round.is_up_to_date(began) and match round.request {
    :query(record) =>
      @jobs.size > 0 and record == @jobs[0].record and @jobs[0].action is not :investigate
    :prepare(proposal) => @may_write(proposal.write)
    :store(certificate) => @may_read(certificate.write) or @may_write(certificate.write)
    :inquire(record) => @jobs.size > 0 and @jobs[0] == Job { record, action: :investigate }
  }
}

// What an honest job can rely on, when its round has a quorum.
proof fn round_ends_in_order(branch: Branch, now: Cluster) {
  require branch.is_sound(now)
  claim if branch.honest_round(now) is some(round) and round.has_quorum(now.notary) {
    match round.request {
      :query(record) => branch.began is some(began)
        and began.has_finished_nothing_after(record, round.newest?.write)
      :prepare(_) => round.evidence() is some(earned) and now.notary.is_genuine(:approved, earned)
      :store(certificate) => now.is_finished(certificate.write)
      :inquire(_) => true
    }
  }

  if branch.honest_round(now) is some(round) and round.has_quorum(now.notary) {
    quorum_earns_evidence(round, now.notary)
    if round.request is :query(record) and branch.began is some(began) {
      query_misses_nothing(round, began, now, record)
    }
  }
}
