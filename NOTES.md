# Notes

## Open questions about the spec

- **What does removing a branch do?** Here it loses its signing key at one instant. The replicas
  aren't told, and what it signed earlier can still be sent by anyone. Telling only a quorum of
  replicas instead wouldn't keep rule 3: one that hadn't heard could complete a second certificate.
- **Which writes count as surfacing later?** Those that a quorum hadn't stored when the branch was
  removed. A write that was finished by then is an ordinary part of the record's history.
- **Does someone else's newer write free a writer from finishing its own?** Here it doesn't. So a
  cheat that splits the replicas, leaving no value with a quorum, locks itself out of that record.
- **Does a reader that completes a write free its writer?** Here it doesn't, since the reader keeps
  the receipt. The writer is refused with "the writer's last write isn't finished", even though a
  quorum has stored it, until it `releases` the write and so gets a receipt of its own. The
  alternative is for a writer to fetch that receipt by itself.
- **Does an unfinished write hold up the writer's other records?** Here it doesn't, since rule 3 is
  per record. The alternative is one unfinished write for each writer.
- **Is it a mistake to remove a branch that the script never names?** Here it's allowed, so a
  misspelled `remove East` says "East has lost its key", and east keeps its own. The alternative is
  to refuse the script.
- **May replicas cheat too?** The spec names only clients. Here fewer than a third of the replicas
  may be corrupt as well, and the rules are promised only within that limit.

## Rules that must always hold

1. Two different values never earn certificates for the same version and writer.
2. A new version number is exactly one above a certified one. A blank record counts as version 0.
3. A removed writer can have at most one prepared write per record surface later.
4. A writer finishes each certified write before it can earn a certificate for another write to
   that record.
5. A read never goes back: it gives nothing older than a write or a read that ended before it began.
6. Nobody can write in another branch's name.
7. An honest branch is never refused, or kept waiting while a quorum of honest replicas runs. A
   branch is honest until it begins a trick or is removed.

## Other rules that a user would notice

- Of n replicas, f = (n - 1) / 3 may be corrupt, and a quorum is (n + f) / 2 + 1, both rounded down.
- More than f corrupt replicas may be asked for, to see the rules break, but not a whole quorum.
- Corrupt replicas endorse anything, and answer queries with a blank, an invention or a held-back
  write. To make one silent, stop it.
- A stopped replica drops the messages that reach it, and remembers everything when it starts again.
- A branch does its steps one at a time. One that can't reach a quorum waits, while the script goes
  on, and is reported at the end if it's still waiting.
- A trick waits only for its opening query. After that it skips stopped replicas, so a request may
  get no quorum without being refused, and isn't reported as refused.
- A removal is for good. A removed branch can still read, and pass on certificates, as anyone can.
- A write is reported as surfacing when a reader gets it, or when a replica first stores it and no
  finished write has overtaken it. One that only stays where it was at the removal isn't reported.
- "Accepted versions" lists every certified write, and marks those that no quorum has stored.
- "Refused tricks" counts each request that some replica refused and that won no quorum, under the
  commonest reason. One trick may make several requests. An honest branch's aren't counted.
