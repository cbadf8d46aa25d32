// What the simulation does for rule 7 of NOTES.md, that cheats can't stop an honest branch.
part of simulation

// No branch has a job whose turn has come, and that hasn't begun.
spec fn all_keep_working(branches: Map<Text, Branch>) -> Bool {
  every _, member in branches { member.keeps_working() }
}
