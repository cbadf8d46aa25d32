// The replicas and the notary together. Whatever branches, corrupt replicas and the network do,
// they can only change a cluster through the methods here, so what's claimed of it covers them all.
part proofs/cluster/certificates
part proofs/cluster/reads_never_go_back
part proofs/cluster/honest_service
part proofs/cluster/fair_accusations

import ./charges { Charge }
import ./notary { Notary, Signature }
import ./quorums { ReplicaCount, quorum, tolerated }
import ./replica { Replica, Reply, Request }
import ./writes { Evidence, Proposal, Stage, Write, is_at_least }

// Replicas are numbered from 0. The honest ones come first, and the rest are corrupt.
pub type Cluster { pub readonly notary: Notary, honest: List<Replica> }
  claim @honest.size <= @notary.replicas
  claim signed_receipts_are_genuine(@notary)
  claim every id, replica in @honest { remembers_approvals(replica, id, @notary) }
  claim every id, replica in @honest { invents_no_approvals(replica, id, @notary) }
  claim every id in 0..@honest.size { approves_one_value(id, @notary) }
  claim every id in 0..@honest.size { approves_next_numbers(id, @notary) }
  claim every id in 0..@honest.size { approves_signed_writes(id, @notary) }
  claim every id in 0..@honest.size { approves_one_at_a_time(id, @notary) }
  claim every id in 0..@honest.size { stores_certified_writes(id, @notary) }
  claim every id, replica in @honest { remembers_stores(replica, id, @notary) }
  claim every replica in @honest { holds_real_certificates(replica, @notary) }
  claim every replica in @honest { files_approvals_by_series(replica) }
  claim every method { @follows(old self) }

pub fn Cluster.new(replicas: ReplicaCount, corrupt: Size) -> Cluster {
  require corrupt <= replicas
  claim result.has_few_corrupt() == (3 * corrupt < replicas)

  Cluster { notary: Notary(replicas), honest: List.filled(replicas - corrupt, Replica()) }
}

pub fn Cluster.is_honest(self, replica: Size) -> Bool { replica < @honest.size }

// The rules are only promised if this is true.
pub fn Cluster.has_few_corrupt(self) -> Bool {
  @notary.replicas - @honest.size <= tolerated(@notary.replicas)
}

// Hands a request to an honest replica. This is the only way to get its endorsement.
pub fn Cluster.deliver(edit self, replica: Size, sender: Str, request: Request) -> Reply {
  require @is_honest(replica)

  // It answers a query with the newest write that it has ever said it stored, or a newer one.
  claim if request is :query(record) {
    result is :newest(held) and (old self).is_up_to_date(replica, record, held?.write)
  }

  // It does all that an honest branch asks, and its reply is true.
  claim if (old self).is_valid(request) { is_granted(request, replica, result, @notary) }

  // It answers an inquiry with all the charges that it holds for the record, and no others.
  claim if request is :inquire(record) {
    result is :charges(made) and every charge: Charge {
      made.has(charge) == (old self).holds_charge(replica, record, charge)
    }
  }

  // It remembers the charge that a refusal earns, and the replicas' charges are otherwise the same.
  claim every id: Size {
    every record: Text {
      every charge: Charge {
        @holds_charge(id, record, charge)
          == ((old self).holds_charge(id, record, charge)
            or (id == replica and earns(sender, request, result, record, charge)))
      }
    }
  }

  // A branch that keeps to the rules earns no charge, even if its request is refused.
  claim if is_fair(sender, request, old @notary) and signs_in_turn(sender, old @notary) {
    result is not :refused(refusal) or refusal is :old_number | :unsigned
  }

  reply = @honest[replica].answer(sender, request, @notary)
  if reply is :endorsed and request.subject() is some((stage, write)) {
    @notary.endorse(replica, stage, write)
  }

  reply
}

// A corrupt replica may endorse anything at any time, but only in its own name.
pub fn Cluster.endorse_corruptly(edit self, replica: Size, stage: Stage, write: Write) {
  require not @is_honest(replica)

  @notary.endorse(replica, stage, write)
}

pub fn Cluster.sign(edit self, proposal: Proposal) {
  claim if not @notary.removed.has(proposal.write.writer)
      and shows_real_receipt(proposal, @notary) {
    @notary.is_signed(proposal)
  }

  claim @adds_signature_of(proposal, old self)

  @notary.sign(proposal)
}

pub fn Cluster.remove(edit self, branch: Str) {
  claim every name: Text {
    @notary.removed.has(name) == (name == branch or (old @notary).removed.has(name))
  }

  @notary.remove(branch)
}
