// What replicas do for rule 7 of NOTES.md, that cheats can't stop an honest branch.
part of cluster

pub spec fn Cluster.honest_count(self) -> Size { @honest.size }

// The requests that no honest replica may refuse. This looks at the request's evidence and at what
// its own writer has signed. So nothing that other branches send can make a request invalid.
pub spec fn Cluster.is_valid(self, request: Request) -> Bool {
  match request {
    :query(_) | :inquire(_) => true
    :store(certificate) => @notary.is_genuine(:approved, certificate)
    :prepare(proposal) => @notary.is_signed(proposal)
      and shows_version_before(proposal, @notary)
      and shows_real_receipt(proposal, @notary)
      and leaves_nothing_unfinished(proposal, @notary)
  }
}

// Whether the reply does what was asked, in a way that the branch can verify.
pub spec fn is_granted(request: Request, replica: Size, reply: Reply, notary: Notary) -> Bool {
  match request {
    :query(record) => reply is :newest(held) and is_blank_or_real(held, record, notary)
    :prepare(proposal) =>
      reply is :endorsed and notary.has_endorsed(replica, :approved, proposal.write)
    :store(certificate) =>
      reply is :endorsed and notary.has_endorsed(replica, :stored, certificate.write)
    :inquire(_) => reply is :charges(_)
  }
}

// Whatever happens while a request is on its way, it stays valid, unless it's a proposal and its
// own writer signs something more.
pub proof fn cheats_cannot_spoil_a_request(sent: Cluster, later: Cluster, request: Request) {
  require later.follows(sent), sent.is_valid(request)
  require if request is :prepare(proposal) {
    every signature in later.notary.signatures {
      if signature.write.writer == proposal.write.writer { sent.notary.signatures.has(signature) }
    }
  }

  claim later.is_valid(request)

  evidence_lasts(sent, later)
}

pub proof fn evidence_lasts(earlier: Cluster, later: Cluster) {
  require later.follows(earlier)
  claim later.notary.keeps_evidence_of(earlier.notary)
  claim later.notary.keeps_quorums_of(earlier.notary)

  prove every stage: Stage {
    every write: Write {
      every id in 0..earlier.notary.replicas {
        if earlier.notary.has_endorsed(id, stage, write) {
          later.notary.has_endorsed(id, stage, write)
        }
      }
    }
  }
}

pub spec fn is_blank_or_real(held: Evidence?, record: Text, notary: Notary) -> Bool {
  certificate = held else return true
  certificate.write.record == record and notary.is_genuine(:approved, certificate)
}

pub spec fn shows_version_before(proposal: Proposal, notary: Notary) -> Bool {
  is_blank_or_real(proposal.base, proposal.write.record, notary)
    and proposal.write.number == (proposal.base?.write.number else 0) + 1
}

// A writer's first proposal for a record has no receipt.
pub spec fn shows_real_receipt(proposal: Proposal, notary: Notary) -> Bool {
  receipt = proposal.receipt else return true
  notary.is_genuine(:stored, receipt)
    and receipt.write.record == proposal.write.record
    and receipt.write.writer == proposal.write.writer
    and receipt.write.number < proposal.write.number
}

// Since the write whose receipt it shows, the writer has signed nothing else for this record.
spec fn leaves_nothing_unfinished(proposal: Proposal, notary: Notary) -> Bool {
  every signature in notary.signatures {
    signed = signature.write
    if signed.record == proposal.write.record and signed.writer == proposal.write.writer {
      signed == proposal.write or signed.number <= (proposal.receipt?.write.number else 0)
    }
  }
}

// Cluster claims the facts below.

spec fn holds_real_certificates(replica: Replica, notary: Notary) -> Bool {
  every record, held in replica.certificates { is_blank_or_real(held, record, notary) }
}

spec fn files_approvals_by_series(replica: Replica) -> Bool {
  every series, latest in replica.approvals { series == (latest.record, latest.writer) }
}
