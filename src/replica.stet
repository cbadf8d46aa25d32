// The rules that an honest replica follows.
import ./charges { Charge, Offense }
import ./notary { Notary }
import ./writes { Evidence, Proposal, Stage, Write }

pub type Request =
  | query(record: Text)           // What's the newest certificate that you hold?
  | prepare(Proposal)             // Approve this write.
  | store(certificate: Evidence)  // Store this write. Anyone may ask, so that readers can.
  | inquire(record: Text)         // What charges do you hold?

// What a request asks the replica to endorse.
pub fn Request.subject(self) -> (Stage, Write)? {
  match self {
    :query(_) | :inquire(_) => none
    :prepare(proposal) => (:approved, proposal.write)
    :store(certificate) => (:stored, certificate.write)
  }
}

pub type Reply =
  | newest(certificate: Evidence?)  // This is none for a blank record.
  | endorsed
  | refused(Refusal)
  | charges(Set<Charge>)

pub table Refusal    | reason: Str {
  forged_certificate | "the certificate is forged"
  forged_receipt     | "the receipt is forged"
  unsigned           | "the writer didn't sign it"
  skipped_number     | "the number isn't one above a certified one"
  conflicting_value  | "another value is approved for that version"
  old_number         | "the writer has gone past that number"
  missing_receipt    | "the writer showed no receipt for its last write"
}

// An honest branch's late request can have an old number, and a removed branch can't sign its own
// writes, so neither is an offense.
table offense_of(refusal: Refusal, is_from_writer: Bool) -> Offense? {
  :conflicting_value                     | _     => :equivocating
  :forged_certificate or :forged_receipt | _     => :forging
  :unsigned                              | false => :impersonating
  :unsigned                              | true  => none
  :skipped_number                        | _     => :jumping
  :missing_receipt                       | _     => :stockpiling
  :old_number                            | _     => none
}

pub type Replica {
  pub readonly certificates: Map<Text, Evidence> = Map(),    // the newest, by record
  pub readonly approvals: Map<(Text, Text), Write> = Map(),  // the latest, by record and writer
  pub readonly charges: Map<Text, Set<Charge>> = Map(),      // by record
}

pub fn Replica.new() -> Replica { Replica {} }

pub spec fn Replica.holds_charge(self, record: Text, charge: Charge) -> Bool {
  @charges.get(record) is some(held) and held.has(charge)
}

// The caller endorses the request's write, in this replica's name, if the reply is `:endorsed`.
pub fn Replica.answer(edit self, sender: Str, request: Request, notary: Notary) -> Reply {
  reply = match request {
    :query(record) => :newest(@certificates.get(record))
    :prepare(proposal) => @prepare(proposal, notary)
    :store(certificate) => @store(certificate, notary)
    :inquire(record) => :charges(@charges.get(record) else Set())
  }

  if reply is :refused(refusal) and request.subject() is some((_, write)) {
    @charge(sender, refusal, write)
  }

  reply
}

fn Replica.charge(edit self, sender: Str, refusal: Refusal, write: Write) {
  offense = offense_of(refusal, is_from_writer: sender == write.writer) else return
  @charges.get_or_insert(write.record, Set()).add(Charge { branch: sender, offense })
}

fn Replica.prepare(edit self, proposal: Proposal, notary: Notary) -> Reply {
  if forgery(proposal, notary) is some(refusal) { return :refused(refusal) }
  if not follows_base(proposal) { return :refused(:skipped_number) }

  // An approval is never forgotten, even when other writers have overtaken it. If it were, its
  // writer could come back and have a second value approved for that version.
  key = (proposal.write.record, proposal.write.writer)
  if @approvals.get(key) is some(latest) and clash(proposal, latest) is some(refusal) {
    return :refused(refusal)
  }

  @approvals[key] = proposal.write
  :endorsed
}

// A write that has been overtaken is endorsed too, as if the newer one had just replaced it.
fn Replica.store(edit self, certificate: Evidence, notary: Notary) -> Reply {
  if not notary.verifies(:approved, certificate) { return :refused(:forged_certificate) }

  write = certificate.write
  if @certificates.get(write.record) is not some(newest) or write.is_newer_than(newest.write) {
    @certificates[write.record] = certificate
  }

  :endorsed
}

fn forgery(proposal: Proposal, notary: Notary) -> Refusal? {
  if proposal.base is some(base) and not notary.verifies(:approved, base) {
    return :forged_certificate
  }

  if proposal.receipt is some(receipt) and not notary.verifies(:stored, receipt) {
    return :forged_receipt
  }

  if notary.is_signed(proposal) { none } else { :unsigned }
}

fn follows_base(proposal: Proposal) -> Bool {
  write = proposal.write
  base = proposal.base else return write.number == 1
  base.write.record == write.record and base.write.number == write.number - 1
}

// Why a proposal can't come after the latest write that was approved for its writer and record.
fn clash(proposal: Proposal, latest: Write) -> Refusal? {
  write = proposal.write
  if write == latest { return none }  // The request was sent again.
  if write.number == latest.number { return :conflicting_value }
  if write.number < latest.number { return :old_number }

  // The receipt may be for a later write than `latest`, since this replica may have missed some.
  receipt = proposal.receipt else return :missing_receipt
  finished = receipt.write
  is_between = latest.number <= finished.number < write.number
  if finished.is_in_series_with(write) and is_between { none } else { :missing_receipt }
}
