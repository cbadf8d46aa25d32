// What a round's replies show, once it has a quorum of them.
part of round

// It has counted only real replicas, real endorsements and real certificates.
pub spec fn Round.is_sound(self, notary: Notary) -> Bool {
  (every id in @unanswered { id < notary.replicas })
    and (every id in @agreed { id < notary.replicas })
    and match @request {
      :query(record) => is_blank_or_real(@newest, record, notary)
      :prepare(proposal) => every id in @agreed {
        notary.has_endorsed(id, :approved, proposal.write)
      }
      :store(certificate) => every id in @agreed {
        notary.has_endorsed(id, :stored, certificate.write)
      }
      :inquire(_) => true
    }
}

// A query has found all that the replicas which answered it had stored when it began.
pub spec fn Round.is_up_to_date(self, began: Cluster) -> Bool {
  :query(record) = @request else return true
  every id in @agreed { began.is_up_to_date(id, record, @newest?.write) }
}

// A query that has a quorum has missed no write that was finished when it began.
pub proof fn query_misses_nothing(round: Round, began: Cluster, now: Cluster, record: Text) {
  require began.has_few_corrupt(), now.follows(began), round.request == :query(record)
  require round.is_sound(now.notary), round.is_up_to_date(began), round.has_quorum(now.notary)
  claim began.has_finished_nothing_after(record, round.newest?.write)

  cluster.quorum_misses_nothing(began, round.agreed, record, round.newest?.write)
}

// Any other round that has a quorum has earned a real certificate or receipt.
pub proof fn quorum_earns_evidence(round: Round, notary: Notary) {
  require round.is_sound(notary), round.has_quorum(notary)
  claim if round.request.subject() is some((stage, write)) {
    notary.has_quorum(stage, write)
      and round.evidence() is some(earned)
      and earned.write == write
      and notary.is_genuine(stage, earned)
  }

  quorums.members_are_counted(round.agreed, notary.replicas)
}

pub spec fn Round.has_no_honest_refusal(self, cluster: Cluster) -> Bool {
  every id, _ in @refusals { cluster.honest_count() <= id < cluster.notary.replicas }
}

// The corrupt replicas can't end a round by refusing it, or hold it up by saying nothing.
pub proof fn honest_replicas_decide(round: Round, cluster: Cluster) {
  require cluster.has_few_corrupt()
  claim if round.has_no_honest_refusal(cluster) { not round.is_hopeless(cluster.notary) }

  claim if (every id in 0..cluster.honest_count() { round.agreed.has(id) }) {
    round.has_quorum(cluster.notary)
  }

  spec honest = cluster.honest_count()
  if round.has_no_honest_refusal(cluster) {
    spec refusers = round.refusals.keys()
    pigeonhole_in_range(refusers, id => Int(id), honest, cluster.notary.replicas)
  }

  if (every id in 0..honest { round.agreed.has(id) }) {
    spec members = round.agreed.keys().map(id => Int(id))
    pigeonhole(range_list(0, honest), id => id, members)
  }
}

pub spec fn Round.has_made(self, replica: Size, charge: Charge) -> Bool {
  @accusers.get(charge) is some(replicas) and replicas.has(replica)
}

// Whether at least a third of all the replicas have made the charge, which is more than may be
// corrupt.
pub spec fn Round.stands(self, charge: Charge, notary: Notary) -> Bool {
  @accusers.get(charge) is some(replicas) and 3 * replicas.size >= notary.replicas
}

// An inquiry has counted all that the honest replicas which answered it held when it began, and
// nothing from them that they don't hold.
pub spec fn Round.has_true_charges(self, began: Cluster, now: Cluster) -> Bool {
  :inquire(record) = @request else return true
  every id: Size {
    every charge: Charge {
      (not @has_made(id, charge) or now.may_make(id, record, charge))
        and if @agreed.has(id) and began.holds_charge(id, record, charge) { @has_made(id, charge) }
    }
  }
}

// The corrupt replicas are too few to make a charge stand.
pub proof fn standing_charge_is_held(
  round: Round,
  began: Cluster,
  now: Cluster,
  record: Text,
  charge: Charge,
) {
  require now.has_few_corrupt(), round.request == :inquire(record)
  require round.has_true_charges(began, now), round.stands(charge, now.notary)
  claim now.is_held_by_some(record, charge)

  if round.accusers.get(charge) is some(accusers) and not now.is_held_by_some(record, charge) {
    pigeonhole_in_range(accusers.keys(), id => Int(id), now.honest_count(), now.notary.replicas)
  }
}

// They're also too few to hide one, since any quorum has more honest replicas than may be corrupt.
pub proof fn common_charge_stands(
  round: Round,
  began: Cluster,
  now: Cluster,
  record: Text,
  charge: Charge,
) {
  require now.has_few_corrupt(), now.follows(began), round.request == :inquire(record)
  require round.is_sound(now.notary),
    round.has_true_charges(began, now),
    round.has_quorum(now.notary)
  require began.is_held_by_all(record, charge)
  claim round.stands(charge, now.notary)

  spec accusers = (round.accusers.get(charge) else Set()).keys().map(id => Int(id))
  spec corrupt = range_list(now.honest_count(), now.notary.replicas)
  prove every id in round.agreed {
    if id < now.honest_count() {
      round.has_made(id, charge) and accusers.has(id)
    } else {
      corrupt[id - now.honest_count()] == id
    }
  }

  pigeonhole(round.agreed.keys(), id => Int(id), accusers + corrupt)
}
