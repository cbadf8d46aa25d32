// Values that several modules' tests share. The writes are all to the record "physics".
import ./notary { Notary }
import ./writes { Evidence, Number, Proposal, Stage, Write }

// Tests of whole runs draw from these, which keep each run short.
pub type FewReplicas = u8 where 1 <= it <= 13
pub type FaultRate = u8 where it <= 50

pub fn write(number: Number, writer: Str, value: Str) -> Write {
  Write { record: "physics", number, writer, value }
}

// Says that three replicas, which is a quorum of four, endorsed the write.
pub fn evidence(write: Write) -> Evidence {
  Evidence { write, signers: Frozen.of(Set.of([0, 1, 2])) }
}

pub fn proposal(write: Write, base: Write? = none, receipt: Write? = none) -> Proposal {
  Proposal {
    write,
    base: base.map(shown => evidence(shown)),
    receipt: receipt.map(shown => evidence(shown)),
  }
}

// Makes `evidence(write)` genuine.
pub fn endorse_by_quorum(edit notary: Notary, stage: Stage, write: Write) {
  for replica in 0..3 { notary.endorse(replica, stage, write) }
}
