# Notes

## Rules that must always hold

1. Two different values never earn certificates for the same version and writer.
2. A new version number is exactly one above a certified one. A blank record counts as version 0.
3. A removed writer can have at most one prepared write per record surface later.
4. A writer finishes each certified write before it can earn a certificate for another write to
   that record.
5. A read never goes back: it gives nothing older than a write or a read that ended before it began.
6. Nobody can write in another branch's name.
7. An honest branch is never refused, or kept waiting while a quorum of honest replicas runs. Nor is
   any branch's investigation, once its turn has come. A branch is honest until it begins a trick or
   is removed.
8. A script that runs never removes or cancels a branch that none of its steps uses.
9. Every script that `generate` prints is accepted by `run` with the same `--replicas`.
10. A script gives the same answer whichever of the three line endings each of its lines has, and
    with or without a byte order mark at the start of any of them.
11. A branch that has begun no trick is never accused or expelled, even if it's impersonated or
    removed, or its messages come late or twice.
12. If every honest replica holds a charge when an investigation of that record begins, the
    investigation makes that accusation.
13. A cancel drops no other branch's step, and no step on a later line. A step that it does drop
    never prints a result afterwards, whichever replicas start, and however late its replies come.
14. Once a branch has lost its key, however it lost it, it sends nothing more for a cancelled write.
    Its reads still write back a half-finished one, as rule 5 needs every reader to.
15. While a quorum is running, a stockpile never picks a stopped replica for its first value.

## Other rules that a user would notice

### Scripts

- Of several removals or cancels of unused names, the first is reported. A step that can't be read
  is reported instead, wherever it is.
- A CR with an LF straight after it is one line ending, and never a bare CR and an empty line.
  With a byte order mark between them they're two, and messages count both lines.
- `generate` removes a cheat only after it has done a step.

### Replicas and branches

- Corrupt replicas endorse anything, and answer queries with a blank, an invention or a held-back
  write. To make one silent, stop it.
- A branch does its steps one at a time, so even an investigation waits behind a cheat's own write
  that's stuck. A step that can't reach a quorum waits, while the script goes on, and is reported at
  the end if it's still waiting.
- An unfinished write holds up its writer for that record alone. Neither another branch's newer
  write nor a reader's write-back frees it. It needs a receipt of its own, which it gets when it
  `releases` the write. A cheat that splits the replicas, leaving no value with a quorum, locks
  itself out of that record.
- A trick waits only for its opening query. After that it skips stopped replicas, so a request may
  get no quorum without being refused, and isn't reported as refused.
- A removal takes the branch's key at one instant and for good, and the replicas aren't told. The
  branch can still read, and anyone can still send what it signed earlier or pass on a certificate.

### The report

- "Accepted versions" lists every certified write, and marks those that no quorum has stored.
- "Refused tricks" counts each request that some replica refused and that won no quorum, under the
  commonest reason. One trick may make several requests. An honest branch's aren't counted, and nor
  is a request that was cancelled before its round ended.
- A write can surface only if no quorum had stored it at its writer's removal. It's reported when a
  reader gets it, or when a replica first stores it and no finished write has overtaken it. One that
  only stays where it was at the removal isn't reported.
- "Accused branches" is in the summary even if the script's investigation never gets its turn. A
  branch is marked there if it has lost its key by the end, expelled or not.

### Investigations

- A corrupt replica frames the branches that have begun no trick when it answers. An accusation is
  false if its branch has begun no trick, on any record, when the accusation is made.
- Accused branches come in the order of names that versions use, and so do the lines for false
  accusations, which all come before that investigation's accusations.
- `--expel` removes the accused straight after the accusations, and in their order. That may be the
  investigator itself, or a branch that's falsely accused.

### Cancels

- A cancel may drop a step that's written after it on the same line.
- Only an ordinary write finishes a cancelled one. A trick doesn't, and may be refused and charged
  because of it.
- If a cheat's cancelled write is refused when it's sent again, nothing is printed, and the new
  write goes ahead. Once one replica has refused it, the cheat doesn't wait for stopped ones.
- A release that's cancelled part way still holds back the request under way, and those after it. An
  `abandons` or a `stockpiles` that's cancelled after its opening query holds back all that it would
  have.
