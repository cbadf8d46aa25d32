// What branches do for rule 5 of NOTES.md, that a read never goes back.
part of branch

// What a branch keeps true from one message to the next.
pub spec fn Branch.is_sound(self, now: Cluster) -> Bool {
  round = @round else return @jobs.size == 0
  began = @began else return false
  @jobs.size > 0
    and now.follows(began)
    and (@jobs[0].action is :cheat(_) or round.is_sound(now.notary))
    and round.is_up_to_date(began)
}

// Whether this branch could have sent the request. A round that's over isn't asked about.
pub spec fn Branch.has_asked(self, round_number: Int, request: Request) -> Bool {
  round_number <= @round_number
    and if @query_of(round_number) is some(record) { request == :query(record) }
}

// Whether a replica could have given the reply since that round began.
pub spec fn Branch.may_be_answered(self, round_number: Int, replica: Size, reply: Reply) -> Bool {
  round_number <= @round_number
    and if @query_of(round_number) is some(record)
        and reply is :holds(held)
        and @began is some(began) {
          began.is_up_to_date(replica, record, held?.write)
        }
}

// The record that a round asks about, if it's a query and is still under way.
spec fn Branch.query_of(self, round_number: Int) -> Text? {
  round = try @round
  if round_number == @round_number and round.request is :query(record) { record } else { none }
}

pub spec fn Branch.asks_all(self, effects: [Effect]) -> Bool {
  every effect in effects {
    if effect is :send(round_number, ask) { @has_asked(round_number, ask.request) }
  }
}

// A round's number is never used again, so late messages can't be taken for a new round's.
pub spec fn Branch.goes_on_from(self, earlier: Branch) -> Bool {
  @round_number > earlier.round_number
    or (@round_number == earlier.round_number
      and identical(@began, earlier.began)
      and (@round is none or @query_of(@round_number) == earlier.query_of(@round_number)))
}

// A replica that answers now knows all that it knew when the round began.
pub proof fn answer_is_timely(
  asker: Branch,
  round_number: Int,
  request: Request,
  replica: Size,
  reply: Reply,
  now: Cluster,
) {
  require asker.is_sound(now), asker.has_asked(round_number, request)
  require if request is :query(record) and reply is :holds(held) {
    now.is_up_to_date(replica, record, held?.write)
  }

  claim asker.may_be_answered(round_number, replica, reply)
}

pub proof fn stays_sound(branch: Branch, earlier: Cluster, later: Cluster) {
  require branch.is_sound(earlier), later.follows(earlier)
  claim branch.is_sound(later)

  cluster.evidence_lasts(earlier, later)
  if branch.round is not none and branch.began is some(began) {
    cluster.follows_is_transitive(began, earlier, later)
  }
}
