// What branches do for rules 11 and 12 of NOTES.md, that cheats are accused and nobody else is.
part of branch

// The job is to investigate this record. It makes each accusation that every honest replica held
// when it began, and none that no honest replica holds.
spec fn Branch.may_accuse(self, record: Text, standing: Set<Charge>, now: Cluster) -> Bool {
  began = @began else return false
  @jobs.size > 0
    and @jobs[0] == Job { record, action: :investigate }
    and (every charge in standing { now.is_held_by_some(record, charge) })
    and every charge: Charge {
      if began.is_held_by_all(record, charge) { standing.has(charge) }
    }
}

// An honest replica's answer to the inquiry under way is one that it gave since that began.
pub spec fn Branch.is_told_the_truth(
  self,
  round_number: Int,
  replica: Size,
  reply: Reply,
  now: Cluster,
) -> Bool {
  some(:inquire(record)) = @request_of(round_number) else return true
  :charges(made) = reply else return true
  @began is some(began) and now.may_have_made(replica, record, made, began)
}

// What an investigation can rely on, when it has a quorum of answers.
proof fn inquiry_is_just(branch: Branch, now: Cluster) {
  require branch.is_sound(now)
  claim every charge: Charge {
    if branch.honest_round(now) is some(round)
        and round.request is :inquire(record)
        and round.has_quorum(now.notary)
        and branch.began is some(began) {
      if round.stands(charge, now.notary) {
        now.is_held_by_some(record, charge)
      } else {
        not began.is_held_by_all(record, charge)
      }
    }
  } by {
    if branch.honest_round(now) is some(round)
        and round.request is :inquire(record)
        and round.has_quorum(now.notary)
        and branch.began is some(began) {
      if round.stands(charge, now.notary) {
        standing_charge_is_held(round, began, now, record, charge)
      }

      if began.is_held_by_all(record, charge) {
        common_charge_stands(round, began, now, record, charge)
      }
    }
  }
}

// It has begun no trick, whether or not it has its key, and few enough replicas are corrupt.
pub spec fn Branch.is_innocent(self, now: Cluster) -> Bool {
  not @has_cheated and now.has_few_corrupt()
}

// An innocent branch sends only fair requests.
pub spec fn Branch.may_send(self, request: Request, now: Cluster) -> Bool {
  if @is_innocent(now) { is_fair(@name, request, now.notary) }
}

// An innocent branch still signs in turn once the proposal under way is signed.
pub proof fn signature_is_in_turn(
  signer: Branch,
  round_number: Int,
  proposal: Proposal,
  unsigned: Cluster,
  signed: Cluster,
) {
  require signer.is_sound(unsigned),
    identical(signer.request_of(round_number), some(:prepare(proposal)))
  require signed.adds_signature_of(proposal, unsigned), signed.follows(unsigned)
  claim if signer.is_innocent(unsigned) and signs_in_turn(signer.name, unsigned.notary) {
    signs_in_turn(signer.name, signed.notary)
  }
}
