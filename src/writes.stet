// The things that branches and replicas talk about: writes, and the evidence for them.

// A record's first version is number 1.
pub type Number = Int where it >= 1

// One exact value for one version of a record. A version is a number and a writer, since two
// writers may pick the same number at the same time.
pub data Write { record: Text, number: Number, writer: Text, value: Text }

// A replica endorses a write twice: once to approve it, and once to say that it has stored it.
pub type Stage = approved | stored

// Names the replicas that are said to have endorsed a write. Only the notary can tell if they did.
// A quorum's approvals are the write's certificate. A quorum's word that they stored it is its
// receipt, which shows that the write is finished. Every replica keeps the certificate, so its
// copies share their signers.
pub data Evidence { write: Write, signers: Frozen<Set<Size>> }

// A writer's request for approval.
pub data Proposal {
  write: Write,
  base: Evidence?,     // the certificate of the version before, or none for a blank record
  receipt: Evidence?,  // the receipt for this writer's last write to the record, if it has one
}

// Versions are ordered by number, and then by the writer's name.
pub fn Write.is_newer_than(self, other: Write) -> Bool {
  claim result == not is_at_least(other, floor: self)

  @number > other.number or (@number == other.number and @writer > other.writer)
}

// Whether `shown` has the version of `floor`, or a later one. None stands for a blank record.
// Claims use this and not `is_newer_than`, so that a slip there can't hide from them.
pub spec fn is_at_least(shown: Write?, floor: Write) -> Bool {
  shown is some(write)
    and write.number >= floor.number
    and (write.number > floor.number or write.writer >= floor.writer)
}

// Whether both are by the same writer, to the same record.
pub fn Write.is_in_series_with(self, other: Write) -> Bool {
  @record == other.record and @writer == other.writer
}

pub fn Write.text(self) -> Text { "{@record} v{@number}/{@writer} = {@value}" }
