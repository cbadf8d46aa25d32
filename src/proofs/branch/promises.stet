// What a branch and the simulation promise each other, from one message to the next.
part of branch

// Each function that gives effects claims this.
pub spec fn Branch.keeps_promises(self, earlier: Branch, effects: [Effect], now: Cluster) -> Bool {
  @is_sound(now)
    and @goes_on_from(earlier)
    and @asks_all(effects, now)
    and @marks_beginning(effects, now)
    and @is_blamed_fairly(earlier)
    and earlier.reports_in_order(effects, now)
    and earlier.reports_no_unfair_refusal(effects, now)
    and earlier.reports_nothing_cancelled(effects)
}

// It reports nothing while it has no job, or while it's finishing a cancelled write.
spec fn Branch.reports_nothing_cancelled(self, effects: [Effect]) -> Bool {
  if @jobs.size == 0 or @is_finishing_cancelled_write {
    every effect in effects { effect is not :report(_) }
  }
}

// Whether the request is for the job under way, and not for a write that was cancelled.
pub spec fn Branch.is_for_its_job(self, request: Request, now: Cluster) -> Bool {
  not @is_finishing_cancelled_write
    and if @honest_round(now) is not none {
      match request {
        :query(_) | :inquire(_) => true
        :prepare(proposal) => @may_write(proposal.write)
        :store(certificate) => @may_write(certificate.write) or @may_read(certificate.write)
      }
    }
}

// The simulation claims this of all its branches.
pub spec fn Branch.is_sound(self, now: Cluster) -> Bool {
  if not @keeps_its_books(now) { return false }
  if @round is none { return not @is_finishing_cancelled_write }
  began = @began else return false
  @jobs.size > 0
    and now.follows(began)
    and (not @is_finishing_cancelled_write or @jobs[0].action is :write(_))
    and (@jobs[0].action is not :cheat(_) or @has_cheated)
    and (@round is not some(owed) or not @is_owed_service(now) or @is_in_line(owed, began, now))
    and (@round is not some(asking) or @may_send(asking.request, now))
    and if @honest_round(now) is some(round) {
      round.is_sound(now.notary)
        and @is_in_order(round, began)
        and round.has_true_charges(began, now)
    }
}

// The round under way, unless it's part of a trick or too many replicas are corrupt.
spec fn Branch.honest_round(self, now: Cluster) -> Round? {
  if @jobs.size > 0 and @jobs[0].action is not :cheat(_) and now.has_few_corrupt() {
    @round
  } else {
    none
  }
}

// A round's number is never used again, so late messages can't be taken for a new round's.
spec fn Branch.goes_on_from(self, earlier: Branch) -> Bool {
  if @name != earlier.name { return false }
  if @round_number != earlier.round_number { return @round_number > earlier.round_number }
  request = @request_of(@round_number) else return true
  identical(earlier.request_of(@round_number), some(request))
    and identical(@began, earlier.began)
    and @has_cheated == earlier.has_cheated
    and @jobs.first() == earlier.jobs.first()
}

// What a round asks, if it's still under way.
spec fn Branch.request_of(self, round_number: Int) -> Request? {
  if round_number == @round_number { @round?.request } else { none }
}

// It may ask for each send, and still may if a report among the effects costs it its key.
pub spec fn Branch.asks_all(self, effects: [Effect], now: Cluster) -> Bool {
  every effect in effects {
    match effect {
      :send(round_number, ask) => @may_ask(round_number, ask, now)
      :report(_) => not @is_finishing_cancelled_write
      :began(_) => true
    }
  }
}

// The request is that of the round under way. If that's for a cancelled write, it has its key.
pub spec fn Branch.may_ask(self, round_number: Int, ask: Ask, now: Cluster) -> Bool {
  identical(@request_of(round_number), some(ask.request))
    and if @is_finishing_cancelled_write { not now.notary.removed.has(@name) }
}

// Whether the request could be from that round. Any could be from one that's over.
pub spec fn Branch.has_asked(self, round_number: Int, request: Request) -> Bool {
  round_number <= @round_number
    and if @request_of(round_number) is some(asked) { identical(request, asked) }
}

// Whether a replica could have given the reply since that round began.
pub spec fn Branch.may_be_answered(self, round_number: Int, replica: Size, reply: Reply) -> Bool {
  if round_number > @round_number { return false }
  some(:query(record)) = @request_of(round_number) else return true
  :newest(held) = reply else return true
  @began is some(began) and began.is_up_to_date(replica, record, held?.write)
}

// A replica that answers now knows all that it knew when the round began.
pub proof fn answer_is_timely(
  asker: Branch,
  round_number: Int,
  request: Request,
  replica: Size,
  reply: Reply,
  now: Cluster,
) {
  require asker.is_sound(now), asker.has_asked(round_number, request)
  require if request is :query(record) and reply is :newest(held) {
    now.is_up_to_date(replica, record, held?.write)
  }

  claim asker.may_be_answered(round_number, replica, reply)
}

pub proof fn stays_sound(branch: Branch, earlier: Cluster, later: Cluster) {
  require branch.is_sound(earlier), later.follows(earlier)
  require branch.allows_signatures(earlier, later)
  claim branch.is_sound(later)

  cluster.evidence_lasts(earlier, later)
}
