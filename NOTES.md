# Notes

## Open questions

- Should an investigation overtake a step of its own branch that's stuck? The ticket says that it
  takes its turn, and also that it's never kept waiting while a quorum of honest replicas runs. But
  a cheat's own write can wait for a stopped replica even then, if the others are split over it:
  `east equivocates k A B`, `stop 4`, `east writes k A`, `east investigates k`. For now it takes its
  turn, as a read does, and rule 13 counts from then. Any other branch can still investigate.
- Does "corrupt replicas always answer" include one that's stopped? For now it doesn't. A stopped
  replica drops an investigation's message as it does any other.

## Rules that must always hold

1. Two different values never earn certificates for the same version and writer.
2. A new version number is exactly one above a certified one. A blank record counts as version 0.
3. A removed writer can have at most one prepared write per record surface later.
4. A writer finishes each certified write before it can earn a certificate for another write to
   that record.
5. A read never goes back: it gives nothing older than a write or a read that ended before it began.
6. Nobody can write in another branch's name.
7. An honest branch is never refused, or kept waiting while a quorum of honest replicas runs. A
   branch is honest until it begins a trick or is removed.
8. A script that runs never removes a branch that none of its steps uses.
9. Every script that `generate` prints is accepted by `run` with the same `--replicas`.
10. A script gives the same answer whichever of the three line endings it has, on any of its lines.
11. A branch that has begun no trick is never accused or expelled, even if it's impersonated or
    removed, or its messages come late or twice.
12. If every honest replica holds a charge when an investigation of that record begins, the
    investigation makes that accusation.
13. Once its turn has come, an investigation is never kept waiting while a quorum of honest replicas
    runs, whichever branch does it.

## Other rules that a user would notice

- A removal takes the branch's key at one instant, and the replicas aren't told. What it signed
  earlier can still be sent by anyone.
- A write can surface only if it was unfinished at its writer's removal. One that a quorum had
  stored by then is an ordinary part of the record's history.
- Neither another branch's newer write nor a reader's write-back frees a writer. It needs a receipt
  of its own, which it gets when it `releases` the write. A cheat that splits the replicas, leaving
  no value with a quorum, locks itself out of that record.
- An unfinished write holds up its writer for that record alone.
- Fewer than a third of the replicas may be corrupt, and the rules are promised only within that
  limit.
- Of several removals of unused names, the first is reported. A step that can't be read is reported
  instead, wherever it is.
- A CR with an LF straight after it is one line ending, and never a bare CR and an empty line.
- `generate` removes a cheat only after it has done a step.
- Of n replicas, f = (n - 1) / 3 may be corrupt, and a quorum is (n + f) / 2 + 1, both rounded down.
- More than f corrupt replicas may be asked for, to see the rules break, but not a whole quorum.
- Corrupt replicas endorse anything, and answer queries with a blank, an invention or a held-back
  write. To make one silent, stop it.
- A stopped replica drops the messages that reach it, and remembers everything when it starts again.
- A branch does its steps one at a time. One that can't reach a quorum waits, while the script goes
  on, and is reported at the end if it's still waiting.
- A trick waits only for its opening query. After that it skips stopped replicas, so a request may
  get no quorum without being refused, and isn't reported as refused.
- A removal is for good. A removed branch can still read, and pass on certificates, as anyone can.
- A write is reported as surfacing when a reader gets it, or when a replica first stores it and no
  finished write has overtaken it. One that only stays where it was at the removal isn't reported.
- "Accepted versions" lists every certified write, and marks those that no quorum has stored.
- "Refused tricks" counts each request that some replica refused and that won no quorum, under the
  commonest reason. One trick may make several requests. An honest branch's aren't counted.
- A corrupt replica frames the branches that have begun no trick when it answers. An accusation is
  false if its branch has begun no trick, on any record, when the accusation is made.
- Accused branches come in the order of names that versions use, and so do the lines for false
  accusations, which all come before that investigation's accusations.
- `--expel` removes the accused straight after the accusations, and in their order. That may be the
  investigator itself, or a branch that's falsely accused.
- "Accused branches" is in the summary of any script that has an investigation, even one that never
  gets its turn. A branch is marked there if it has lost its key by the end, expelled or not.
