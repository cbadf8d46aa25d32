// One request from a branch to some replicas, and the replies that it has had so far.
part proofs/round/quorum_of_replies

import ./charges { Charge }
import ./cluster { Cluster, is_blank_or_real, is_granted }
import ./notary { Notary }
import ./quorums { quorum, tolerated }
import ./replica { Refusal, Reply, Request }
import ./writes { Evidence, Write, is_at_least }

pub data Ask { request: Request, replicas: List<Size> }

pub fn Ask.everyone(request: Request, notary: Notary) -> Ask {
  Ask { request, replicas: notary.all_replicas() }
}

pub type Round {
  pub readonly request: Request,
  pub readonly unanswered: Set<Size>,
  // the replicas that endorsed the request, or answered the query or the inquiry
  pub readonly agreed: Set<Size> = Set(),
  refusals: Map<Size, Refusal> = Map(),      // by replica
  pub readonly newest: Evidence? = none,     // the newest certificate that a query has found
  holders: Set<Size> = Set(),                // the replicas that answered with that one
  accusers: Map<Charge, Set<Size>> = Map(),  // the replicas that made each charge to an inquiry
}

pub fn Round.new(ask: Ask) -> Round {
  Round { request: ask.request, unanswered: Set.of(ask.replicas) }
}

// Counts each replica's first believable reply, and ignores the rest.
pub fn Round.receive(edit self, replica: Size, reply: Reply, notary: Notary) {
  claim identical(@request, old @request)
  claim if (old self).is_sound(notary) { @is_sound(notary) }

  // A replica's reply counts for that replica alone, and it does count if it's what was asked for.
  claim every other: Size {
    if other != replica {
      @unanswered.has(other) == (old @unanswered).has(other)
        and @agreed.has(other) == (old @agreed).has(other)
        and @refusals.has(other) == (old @refusals).has(other)
    }
  }

  claim if (old @unanswered).has(replica) and is_granted(@request, replica, reply, notary) {
    @agreed.has(replica)
  }

  claim if reply is not :refused(_) { @refusals.has(replica) == (old @refusals).has(replica) }

  // A query keeps the newest of the answers that it counts.
  claim if old @newest is some(kept) { is_at_least(@newest?.write, kept.write) }
  claim if @request is :query(_) and @agreed.has(replica) and not (old @agreed).has(replica) {
    reply is :newest(held) and (held is not some(shown) or is_at_least(@newest?.write, shown.write))
  }

  // An inquiry keeps each charge of the answers that it counts, and no other.
  claim if @request is :inquire(_) and @agreed.has(replica) and not (old @agreed).has(replica) {
    (old @unanswered).has(replica) and reply is :charges(_)
  }

  claim every id: Size {
    every charge: Charge {
      @has_made(id, charge)
        == ((old self).has_made(id, charge)
          or (id == replica
            and (old @unanswered).has(id)
            and @request is :inquire(_)
            and reply is :charges(made)
            and made.has(charge)))
    }
  }

  if not @unanswered.has(replica) or not is_believable(@request, replica, reply, notary) { return }

  _ = @unanswered.swap_remove(replica)
  if reply is :refused(refusal) { @refusals[replica] = refusal } else { @agreed.add(replica) }
  if reply is :newest(some(certificate)) { @note_holder(replica, certificate) }
  if reply is :charges(made) { @note_accuser(replica, made) }
}

fn is_believable(request: Request, replica: Size, reply: Reply, notary: Notary) -> Bool {
  match reply {
    :newest(none) => request is :query(_)
    :newest(some(certificate)) =>
      request == :query(certificate.write.record) and notary.verifies(:approved, certificate)
    :endorsed =>
      request.subject() is some((stage, write)) and notary.has_endorsed(replica, stage, write)
    :refused(_) => request is :prepare(_) | :store(_)
    :charges(_) => request is :inquire(_)
  }
}

fn Round.note_holder(edit self, replica: Size, certificate: Evidence) {
  if @newest is not some(newest) or certificate.write.is_newer_than(newest.write) {
    @newest = certificate
    @holders = Set()
  }

  if @newest?.write == certificate.write { @holders.add(replica) }
}

fn Round.note_accuser(edit self, replica: Size, made: Set<Charge>) {
  claim every id: Size {
    every charge: Charge {
      @has_made(id, charge)
        == ((old self).has_made(id, charge) or (id == replica and made.has(charge)))
    }
  }

  for next in made {
    invariant every id: Size {
      every charge: Charge {
        @has_made(id, charge)
          == ((old self).has_made(id, charge)
            or (id == replica and made.has(charge) and not _rest.has(charge)))
      }
    }

    @accusers.get_or_insert(next, Set()).add(replica)
  }
}

pub fn Round.has_quorum(self, notary: Notary) -> Bool { @agreed.size >= quorum(notary.replicas) }

// Whether so many replicas have refused that the others can't be a quorum.
pub fn Round.is_hopeless(self, notary: Notary) -> Bool {
  notary.replicas - @refusals.size < quorum(notary.replicas)
}

pub fn Round.commonest_refusal(self) -> Refusal? {
  claim (result is none) == @refusals.is_empty()

  if @refusals.is_empty() { return none }
  Refusal.all.min_by(refusal => -@refusals.count((_, given) => given == refusal))
}

// The endorsements that it has collected, or none for a query or an inquiry.
pub fn Round.evidence(self) -> Evidence? {
  (_, write) = try @request.subject()
  Evidence { write, signers: Frozen.of(@agreed) }
}

// The newest certificate that a query found, unless the replies show that its write is finished.
pub fn Round.half_finished(self, notary: Notary) -> Evidence? {
  newest = try @newest
  receipt = Evidence { write: newest.write, signers: Frozen.of(@holders) }
  if notary.verifies(:stored, receipt) { none } else { newest }
}

// The charges that an inquiry has had from more replicas than may be corrupt.
pub fn Round.standing_charges(self, notary: Notary) -> Set<Charge> {
  claim every charge: Charge { result.has(charge) == @stands(charge, notary) }

  var standing = Set<Charge>()
  for charge, replicas in @accusers {
    if replicas.size > tolerated(notary.replicas) { standing.add(charge) }
  }

  standing
}
