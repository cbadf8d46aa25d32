// What the simulation does for rule 13 of NOTES.md, about the steps that a cancel drops.
part of simulation

// The branch has no job left and isn't waiting, the one new event says how many it had, and every
// other branch is as it was.
spec fn Simulation.has_cancelled(self, name: Text, earlier: Simulation) -> Bool {
  @jobs_of(name) == 0
    and not @stalled.has(name)
    and @events.size == earlier.events.size + 1
    and @events.last() is some(:cancelled(reported, jobs))
    and reported == name
    and jobs == earlier.jobs_of(name)
    and every other: Text {
      if other != name {
        identical(@branches.get(other), earlier.branches.get(other))
          and @busy.has(other) == earlier.busy.has(other)
          and @stalled.has(other) == earlier.stalled.has(other)
      }
    }
}

spec fn Simulation.jobs_of(self, name: Text) -> Size {
  if @branches.get(name) is some(member) { member.unfinished_jobs() } else { 0 }
}
