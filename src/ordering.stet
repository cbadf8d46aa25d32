// What branches do for rule 5 of NOTES.md, that a read never goes back.
part of branch

// A read gives nothing older than a write or a read that ended before it began, and a write takes a
// newer version than they gave. `first` and `second` are the branches as their jobs end.
pub proof fn jobs_never_go_back(
  first: Branch,
  first_outcome: Outcome,
  first_end: Cluster,
  second: Branch,
  second_outcome: Outcome,
  second_end: Cluster,
) {
  require first.may_report(first_outcome, first_end), second.may_report(second_outcome, second_end)
  require second_end.has_few_corrupt()
  require second.began is some(began) and began.follows(first_end) and second_end.follows(began)
  claim if first_outcome.result() is some(floor) {
    match second_outcome {
      :found(record, newest) => if record == floor.record { is_at_least(newest, floor) }
      :wrote_back(newest) => if newest.record == floor.record { is_at_least(newest, floor) }
      :wrote(write) => if write.record == floor.record { write.number > floor.number }
      :planted(_, _) | :refused(_, _) => true
    }
  }

  if second.began is some(began) { cluster.evidence_lasts(first_end, began) }
}

// The write that a read or a write ended with.
spec fn Outcome.result(self) -> Write? {
  match self {
    :found(_, newest) => newest
    :wrote(write) | :wrote_back(write) => write
    :planted(_, _) | :refused(_, _) => none
  }
}

// Every function that gives effects claims this, of the branch as it was before.
pub spec fn Branch.reports_in_order(self, effects: [Effect], now: Cluster) -> Bool {
  every effect in effects {
    if effect is :report(outcome) { @may_report(outcome, now) }
  }
}

// A job's result is finished by now, and is what the job asked for.
pub spec fn Branch.may_report(self, outcome: Outcome, now: Cluster) -> Bool {
  if not now.has_few_corrupt() { return true }
  if outcome.result() is some(write) and not now.is_finished(write) { return false }
  match outcome {
    :found(record, newest) => @may_read(newest) and record == @jobs[0].record
    :wrote_back(newest) => @may_read(newest)
    :wrote(write) => @may_write(write)
    :planted(_, _) | :refused(_, _) => true
  }
}

// The job is a read, and this is no older than what was finished when it began.
spec fn Branch.may_read(self, newest: Write?) -> Bool {
  began = @began else return false
  @jobs.size > 0
    and @jobs[0].action is :read
    and (newest is not some(write) or write.record == @jobs[0].record)
    and began.has_finished_nothing_after(@jobs[0].record, newest)
}

// The job is to write this value, and the number is above any that was finished when it began.
spec fn Branch.may_write(self, write: Write) -> Bool {
  began = @began else return false
  @jobs.size > 0
    and @jobs[0].action == :write(write.value)
    and write.record == @jobs[0].record
    and write.writer == @name
    and every earlier: Write {
      if began.is_finished(earlier) and earlier.record == write.record {
        earlier.number < write.number
      }
    }
}

// `began` isn't left over from an earlier job.
pub spec fn Branch.marks_beginning(self, effects: [Effect], now: Cluster) -> Bool {
  every effect in effects {
    if effect is :began(record) {
      @began is some(began)
        and identical(began, now)
        and @jobs.size > 0
        and @jobs[0].record == record
    }
  }
}

// What a branch keeps true from one message to the next.
pub spec fn Branch.is_sound(self, now: Cluster) -> Bool {
  round = @round else return @jobs.size == 0
  began = @began else return false
  @jobs.size > 0
    and now.follows(began)
    and (@jobs[0].action is :cheat(_) or round.is_sound(now.notary))
    and round.is_up_to_date(began)
    and (@jobs[0].action is :cheat(_) or not began.has_few_corrupt() or @may_ask(round.request))
}

spec fn Branch.may_ask(self, request: Request) -> Bool {
  match request {
    :query(record) => @jobs.size > 0 and record == @jobs[0].record
    :prepare(proposal) => @may_write(proposal.write)
    :store(certificate) => @may_read(certificate.write) or @may_write(certificate.write)
  }
}

// What an honest job can rely on, when its round has a quorum.
proof fn round_ends_in_order(branch: Branch, now: Cluster) {
  require branch.is_sound(now)
  claim if branch.round is some(round) and branch.began is some(began) {
    if branch.jobs[0].action is not :cheat(_)
        and now.has_few_corrupt()
        and round.has_quorum(now.notary) {
      match round.request {
        :query(record) => began.has_finished_nothing_after(record, round.newest?.write)
        :prepare(_) => true
        :store(certificate) => now.is_finished(certificate.write)
      }
    }
  }

  if branch.round is some(round) and branch.began is some(began) {
    if branch.jobs[0].action is not :cheat(_)
        and now.has_few_corrupt()
        and round.has_quorum(now.notary) {
      quorum_earns_evidence(round, now.notary)
      if round.request is :query(record) { query_misses_nothing(round, began, now, record) }
    }
  }
}

// Whether this branch could have sent the request. A round that's over isn't asked about.
pub spec fn Branch.has_asked(self, round_number: Int, request: Request) -> Bool {
  round_number <= @round_number
    and if @query_of(round_number) is some(record) { request == :query(record) }
}

// Whether a replica could have given the reply since that round began.
pub spec fn Branch.may_be_answered(self, round_number: Int, replica: Size, reply: Reply) -> Bool {
  round_number <= @round_number
    and if @query_of(round_number) is some(record)
        and reply is :holds(held)
        and @began is some(began) {
          began.is_up_to_date(replica, record, held?.write)
        }
}

// The record that a round asks about, if it's a query and is still under way.
spec fn Branch.query_of(self, round_number: Int) -> Text? {
  round = try @round
  if round_number == @round_number and round.request is :query(record) { record } else { none }
}

pub spec fn Branch.asks_all(self, effects: [Effect]) -> Bool {
  every effect in effects {
    if effect is :send(round_number, ask) { @has_asked(round_number, ask.request) }
  }
}

// A round's number is never used again, so late messages can't be taken for a new round's.
pub spec fn Branch.goes_on_from(self, earlier: Branch) -> Bool {
  @round_number > earlier.round_number
    or (@round_number == earlier.round_number
      and identical(@began, earlier.began)
      and (@round is none or @query_of(@round_number) == earlier.query_of(@round_number)))
}

// A replica that answers now knows all that it knew when the round began.
pub proof fn answer_is_timely(
  asker: Branch,
  round_number: Int,
  request: Request,
  replica: Size,
  reply: Reply,
  now: Cluster,
) {
  require asker.is_sound(now), asker.has_asked(round_number, request)
  require if request is :query(record) and reply is :holds(held) {
    now.is_up_to_date(replica, record, held?.write)
  }

  claim asker.may_be_answered(round_number, replica, reply)
}

pub proof fn stays_sound(branch: Branch, earlier: Cluster, later: Cluster) {
  require branch.is_sound(earlier), later.follows(earlier)
  claim branch.is_sound(later)

  cluster.evidence_lasts(earlier, later)
  if branch.round is not none and branch.began is some(began) {
    cluster.follows_is_transitive(began, earlier, later)
  }
}
