// What branches do for rule 7 of NOTES.md, that cheats can't stop an honest branch.
part of branch

// Any read or investigation that's under way is owed service, and so is a write by a branch that
// has its key and has never cheated.
spec fn Branch.is_owed_service(self, now: Cluster) -> Bool {
  now.has_few_corrupt() and @round is not none and @jobs.size > 0 and match @jobs[0].action {
    :read | :investigate => true
    :write(_) => not @has_cheated and not now.notary.removed.has(@name)
    :cheat(_) => false
  }
}

// It only counts as a cheat once it begins a trick, and then does for good.
spec fn Branch.is_blamed_fairly(self, earlier: Branch) -> Bool {
  @has_cheated
    == (earlier.has_cheated or (@round is not none and @jobs.first()?.action is some(:cheat(_))))
}

// A job that's owed service is never refused.
spec fn Branch.reports_no_unfair_refusal(self, effects: [Effect], now: Cluster) -> Bool {
  if @is_owed_service(now) {
    every effect in effects { effect is not :report(:refused(_, _)) }
  }
}

// If it has any job, the first is under way.
pub spec fn Branch.keeps_working(self) -> Bool { @jobs.size == 0 or @round is not none }

// A new job goes behind the others.
spec fn Branch.has_queued(self, earlier: Branch, job: Job) -> Bool {
  @jobs.size == earlier.jobs.size + 1
    and @jobs[earlier.jobs.size] == job
    and every at in 0..earlier.jobs.size { @jobs[at] == earlier.jobs[at] }
}

// Only the first job leaves the queue, and unless it's a trick it does so with its result or a
// refusal.
spec fn Branch.loses_no_job(self, earlier: Branch, effects: [Effect]) -> Bool {
  if identical(@jobs, earlier.jobs) { return true }
  @jobs.size == earlier.jobs.size - 1
    and (every at in 0..@jobs.size { @jobs[at] == earlier.jobs[at + 1] })
    and (earlier.jobs[0].action is :cheat(_)
      or (effects.first() is some(:report(outcome)) and outcome is not :planted(_, _)))
}

// An innocent writer's receipts are real. While it has its key, it has one for all that it has
// signed, apart from the write under way and its cancelled writes.
spec fn Branch.keeps_its_books(self, now: Cluster) -> Bool {
  if not @is_innocent(now) { return true }
  (every record, receipt in @receipts {
    now.notary.is_genuine(:stored, receipt)
      and receipt.write.record == record
      and receipt.write.writer == @name
  }) and (now.notary.removed.has(@name) or @can_finish_all(now))
}

spec fn Branch.can_finish_all(self, now: Cluster) -> Bool {
  (every signature in now.notary.signatures {
    signed = signature.write
    @may_sign(signed)
      or (@cancelled_writes.get(signed.record) is some(request) and is_about(request, signed))
      or signed.number <= (@receipts.get(signed.record)?.write.number else 0)
  })
    and (every record, request in @cancelled_writes { @can_finish(record, request, now) })
    and if @round is some(round) and @jobs.first() is some(job) and job.action is :write(_) {
      not @cancelled_writes.has(job.record)
        and ((round.request is :query(_) and not @is_finishing_cancelled_write)
          or @can_finish(job.record, round.request, now))
    }
}

spec fn is_about(request: Request, write: Write) -> Bool {
  request.subject() is some((_, subject)) and subject == write
}

// The request is for its own write to the record, and would be valid if it were sent again now.
spec fn Branch.can_finish(self, record: Text, request: Request, now: Cluster) -> Bool {
  (_, write) = request.subject() else return false
  write.record == record and write.writer == @name and match request {
    :query(_) | :inquire(_) => false
    :prepare(proposal) => shows_version_before(proposal, now.notary)
      and identical(proposal.receipt, @receipts.get(record))
      and (proposal.receipt?.write.number else 0) < write.number
    :store(certificate) => now.notary.is_genuine(:approved, certificate)
  }
}

// So if a read gets the branch a new receipt of its own, that's for its cancelled write.
proof fn stored_write_was_signed(branch: Branch, now: Cluster) {
  require branch.is_sound(now)
  claim if branch.is_owed_service(now) and branch.round?.request is some(:store(certificate)) {
    any signature in now.notary.signatures { signature.write == certificate.write }
  }

  if branch.is_owed_service(now) and branch.round?.request is some(:store(certificate)) {
    cluster.no_write_is_unsigned(now, certificate.write)
  }
}

// Nothing new has been signed in its name, apart from the write under way.
pub spec fn Branch.allows_signatures(self, earlier: Cluster, later: Cluster) -> Bool {
  every signature in later.notary.signatures {
    earlier.notary.signatures.has(signature) or @may_sign(signature.write)
  }
}

// Whether a signature for this write is no concern of this branch's, or is for the write under way.
spec fn Branch.may_sign(self, write: Write) -> Bool {
  if write.writer != @name { return true }
  round = @round else return false
  @has_cheated or match round.request {
    :query(_) | :inquire(_) => false
    :prepare(proposal) => proposal.write == write
    :store(certificate) => certificate.write == write and @jobs.first()?.action is some(:write(_))
  }
}

// The round asks for something that's valid once it's signed, and no honest replica has refused.
spec fn Branch.is_in_line(self, round: Round, began: Cluster, now: Cluster) -> Bool {
  round.has_no_honest_refusal(now)
    and (@jobs.first()?.action is not some(:write(_))
      or every _, receipt in @receipts { began.is_finished(receipt.write) })
    and match round.request {
      :query(_) | :inquire(_) => true
      :prepare(proposal) => shows_version_before(proposal, now.notary)
        and identical(proposal.receipt, @receipts.get(proposal.write.record))
      :store(certificate) => now.notary.is_genuine(:approved, certificate)
    }
}

// A proposal is signed before it's sent.
pub spec fn Branch.has_signed(self, round_number: Int, now: Cluster) -> Bool {
  some(:prepare(proposal)) = @request_of(round_number) else return true
  not @is_owed_service(now) or now.notary.is_signed(proposal)
}

// Only a corrupt replica may refuse a job that's owed service.
pub spec fn Branch.is_answered_fairly(
  self,
  round_number: Int,
  replica: Size,
  reply: Reply,
  now: Cluster,
) -> Bool {
  if round_number == @round_number and @is_owed_service(now) and now.is_honest(replica) {
    reply is not :refused(_)
  }
}

// No honest replica may refuse what a job that's owed service has sent.
pub proof fn request_is_valid(asker: Branch, round_number: Int, request: Request, now: Cluster) {
  require asker.is_sound(now),
    asker.has_asked(round_number, request),
    asker.has_signed(round_number, now)
  claim if round_number == asker.round_number and asker.is_owed_service(now) {
    now.is_valid(request)
  }
}

// So its round can only end with a quorum.
proof fn round_is_won(branch: Branch, now: Cluster) {
  require branch.is_sound(now)
  claim if branch.is_owed_service(now) and branch.round is some(round) {
    not round.is_hopeless(now.notary)
  }

  if branch.is_owed_service(now) and branch.round is some(round) {
    honest_replicas_decide(round, now)
  }
}
