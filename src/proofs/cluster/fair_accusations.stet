// What replicas do for rules 11 and 12 of NOTES.md, that cheats are accused and nobody else is.
part of cluster

// Whether this is an honest replica, and holds the charge for the record.
pub spec fn Cluster.holds_charge(self, replica: Size, record: Text, charge: Charge) -> Bool {
  replica < @honest.size and @honest[replica].holds_charge(record, charge)
}

pub spec fn Cluster.is_held_by_some(self, record: Text, charge: Charge) -> Bool {
  any replica in 0..@honest.size { @holds_charge(replica, record, charge) }
}

pub spec fn Cluster.is_held_by_all(self, record: Text, charge: Charge) -> Bool {
  every replica in 0..@honest.size { @holds_charge(replica, record, charge) }
}

// A corrupt replica may make any charge.
pub spec fn Cluster.may_make(self, replica: Size, record: Text, charge: Charge) -> Bool {
  @holds_charge(replica, record, charge) or @honest.size <= replica < @notary.replicas
}

// Whether the replica could have answered with these charges, at some time since `began`.
pub spec fn Cluster.may_have_made(
  self,
  replica: Size,
  record: Text,
  made: Set<Charge>,
  began: Cluster,
) -> Bool {
  every charge: Charge {
    if made.has(charge) {
      not @is_honest(replica) or @holds_charge(replica, record, charge)
    } else {
      not began.holds_charge(replica, record, charge)
    }
  }
}

// Whether the reply refuses a request about the record, in a way that earns the sender this charge.
spec fn earns(sender: Text, request: Request, reply: Reply, record: Text, charge: Charge) -> Bool {
  :refused(refusal) = reply else return false
  (_, write) = request.subject() else return false
  charge.branch == sender and record == write.record and match charge.offense {
    :equivocating => refusal is :conflicting_value
    :forging => refusal is :forged_certificate | :forged_receipt
    :impersonating => refusal is :unsigned and sender != write.writer
    :jumping => refusal is :skipped_number
    :stockpiling => refusal is :missing_receipt
  }
}

spec fn Cluster.keeps_charges_of(self, earlier: Cluster) -> Bool {
  every replica: Size {
    every record: Text {
      every charge: Charge {
        if earlier.holds_charge(replica, record, charge) { @holds_charge(replica, record, charge) }
      }
    }
  }
}

// Whether the request shows only real evidence, and any proposal is the sender's own and has the
// right number. It stays fair however late it arrives, and whether or not it was signed.
pub spec fn is_fair(sender: Text, request: Request, notary: Notary) -> Bool {
  match request {
    :query(_) | :inquire(_) => true
    :store(certificate) => notary.is_genuine(:approved, certificate)
    :prepare(proposal) => proposal.write.writer == sender
      and shows_version_before(proposal, notary)
      and (proposal.receipt is not some(receipt) or notary.is_genuine(:stored, receipt))
  }
}

// Each write that the branch has signed shows a receipt that covers its earlier ones to that
// record.
pub spec fn signs_in_turn(branch: Text, notary: Notary) -> Bool {
  every later in notary.signatures {
    if later.write.writer == branch {
      (later.after is not some(finished)
          or (finished.is_in_series_with(later.write) and finished.number < later.write.number))
        and every earlier in notary.signatures {
          if earlier.write.is_in_series_with(later.write) and earlier.write != later.write {
            earlier.write.number > later.write.number
              or earlier.write.number <= (later.after?.number else 0)
          }
        }
    }
  }
}

// Any new signature is for this proposal, and covers its receipt if that's real.
pub spec fn Cluster.adds_signature_of(self, proposal: Proposal, earlier: Cluster) -> Bool {
  every signature in @notary.signatures {
    earlier.notary.signatures.has(signature)
      or (signature.write == proposal.write
        and if shows_real_receipt(proposal, earlier.notary) {
          signature.after == proposal.receipt?.write
        })
  }
}
