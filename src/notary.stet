// Stands in for digital signatures. The notary remembers who really endorsed or signed what, so
// evidence that names anyone else doesn't verify.
import ./quorums { ReplicaCount, quorum }
import ./writes { Evidence, Proposal, Stage, Write }

pub data Endorsement { replica: Size, stage: Stage, write: Write }

// A writer's signature covers the write, and the receipt that it shows for its last one.
pub data Signature { write: Write, after: Write? }

pub type Notary {
  pub readonly replicas: ReplicaCount,
  pub readonly all_signers: Frozen<Set<Size>>,  // shared by all evidence that names every replica
  pub readonly endorsements: Set<Endorsement> = Set(),
  pub readonly signatures: Set<Signature> = Set(),
  pub readonly removed: Set<Text> = Set(),  // the branches that have lost their keys
}

pub fn Notary.new(replicas: ReplicaCount) -> Notary {
  Notary {
    replicas,
    all_signers: Frozen.of(Set.of(List.filled_by(replicas, replica => Size(replica)))),
  }
}

pub fn Notary.all_replicas(self) -> List<Size> { List.filled_by(@replicas, replica => replica) }

pub fn Notary.has_endorsed(self, replica: Size, stage: Stage, write: Write) -> Bool {
  @endorsements.has(Endorsement { replica, stage, write })
}

// Whether a quorum has endorsed the write, even if nobody has collected the evidence.
pub spec fn Notary.has_quorum(self, stage: Stage, write: Write) -> Bool {
  range_list(0, @replicas).count(replica => @has_endorsed(replica, stage, write))
    >= quorum(@replicas)
}

pub spec fn Notary.keeps_quorums_of(self, earlier: Notary) -> Bool {
  every stage: Stage {
    every write: Write {
      if earlier.has_quorum(stage, write) { @has_quorum(stage, write) }
    }
  }
}

// Whether a quorum of the replicas that the evidence names did endorse its write.
pub spec fn Notary.is_genuine(self, stage: Stage, evidence: Evidence) -> Bool {
  @genuine_signers(stage, evidence, below: @replicas) >= quorum(@replicas)
}

pub spec fn Notary.genuine_signers(self, stage: Stage, evidence: Evidence, below: Int) -> Int {
  range_list(0, below).count(replica => {
    evidence.signers.has(replica) and @has_endorsed(replica, stage, evidence.write)
  })
}

pub spec fn Notary.keeps_evidence_of(self, earlier: Notary) -> Bool {
  every stage: Stage {
    every evidence: Evidence {
      if earlier.is_genuine(stage, evidence) { @is_genuine(stage, evidence) }
    }
  }
}

pub fn Notary.verifies(self, stage: Stage, evidence: Evidence) -> Bool {
  claim result == @is_genuine(stage, evidence)

  // Evidence can't be forged.
  claim if result { @has_quorum(stage, evidence.write) }

  // One endorsement serves for every lookup, so that the write isn't copied for each replica.
  var sought = Endorsement { replica: 0, stage, write: evidence.write }, genuine = 0
  for replica in 0..@replicas {
    invariant genuine == @genuine_signers(stage, evidence, below: replica)
    invariant genuine
      <= range_list(0, replica).count(at => @has_endorsed(at, stage, evidence.write))

    sought.replica = replica
    if evidence.signers.has(replica) and @endorsements.has(sought) { genuine += 1 }
  }

  genuine >= quorum(@replicas)
}

pub fn Notary.endorse(edit self, replica: Size, stage: Stage, write: Write) {
  claim @keeps_quorums_of(old self)
  claim @keeps_evidence_of(old self)

  @endorsements.add(Endorsement { replica, stage, write })
}

// Signs a proposal with its writer's key, unless the writer has been removed.
//
// Real endorsements can't be guessed, so a real signature can't cover a receipt that doesn't exist
// yet. Evidence here is only a list of names, so such a receipt is left out of the signature.
pub fn Notary.sign(edit self, proposal: Proposal) {
  if @removed.has(proposal.write.writer) { return }
  after: Write? = if proposal.receipt is some(receipt) and @verifies(:stored, receipt) {
    receipt.write
  } else {
    none
  }

  @signatures.add(Signature { write: proposal.write, after })
}

pub fn Notary.is_signed(self, proposal: Proposal) -> Bool {
  @signatures.has(Signature { write: proposal.write, after: proposal.receipt?.write })
}

pub fn Notary.remove(edit self, branch: Str) { @removed.add(branch) }
