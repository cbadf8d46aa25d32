// Rule 11 of NOTES.md for a whole run: a branch that has begun no trick is never accused.
part of simulation

// Whether the branch has begun a trick. Nothing is promised if too many replicas are corrupt.
spec fn may_be_blamed(name: Text, branches: Map<Text, Branch>, now: Cluster) -> Bool {
  not now.has_few_corrupt() or (branches.get(name) is some(member) and not member.is_innocent(now))
}

spec fn blames_only_cheats(
  charges: Set<Charge>,
  branches: Map<Text, Branch>,
  now: Cluster,
) -> Bool {
  every charge in charges { may_be_blamed(charge.branch, branches, now) }
}

spec fn replicas_charge_only_cheats(branches: Map<Text, Branch>, now: Cluster) -> Bool {
  every replica: Size {
    every record: Text {
      every charge: Charge {
        if now.holds_charge(replica, record, charge) { may_be_blamed(charge.branch, branches, now) }
      }
    }
  }
}
