# Reviews

## 2027-01-09, after the ticket that added `cancel`

### Bugs

**1. A branch that has just been expelled still finishes its cancelled write, which can replace the
final key for good.** It's narrow: the branch has to accuse itself, with a write waiting behind the
investigation. Run this with `--expel --seed 111` (or 209, or 581):

    south forges physics X
    south writes physics DRAFT & stop 1 & stop 2 & stop 3 & stop 4
    cancel south
    start 1 & start 2 & start 3 & start 4
    north writes physics FINAL
    south investigates physics & south writes physics NEW
    west reads physics

West should read `v1/north = FINAL`. South loses its key straight after the accusations, before the
write of NEW has its turn, and NOTES.md says that a write finishes a cancelled one "only while its
branch has its key". West does read FINAL if the two steps of line 6 are on separate lines. As it
stands, the program prints this, and ends with "Every rule held.":

    > south investigates physics & south writes physics NEW
      south accuses south over physics: forging
      south has lost its key
      surfaced: physics v1/south = DRAFT, after south was removed
      refused: south preparing physics v2/south = NEW: the writer didn't sign it
    > west reads physics
      west read physics v1/south = DRAFT

### For the owner to decide

README.md or NOTES.md names each of these gaps. Each run ends with "Every rule held."

- **A cancelled draft can still land on top of the final key,** which is what the ticket set out to
  stop. It happens if the outage begins during the write. This is the open question in NOTES.md.
  - A reader can do it, and the draft then stays until someone writes again. With `--seed 11`, these
    lines end with west reading DRAFT: `south writes physics DRAFT & stop 1 & stop 2 & stop 3`,
    `cancel south`, `start 1 & start 2 & start 3`, `north writes physics FINAL`,
    `west reads physics`.
  - South's next write can do it. With `--seed 12`, west reads FINAL and then DRAFT:
    `south writes physics DRAFT & stop 1 & stop 2`, `cancel south`, `start 1 & start 2`,
    `north writes physics FINAL`, `west reads physics`, `south writes physics NEW & remove south`,
    `west reads physics`. South is removed before it can write over the draft, so it never will.
  - `south cancelled 1 step` is printed whether or not the write may still land. Should it warn?
- **A removed branch's one late write can replace a key that was written after the removal.** After
  `west stockpiles physics A`, `remove west`, `north writes physics FINAL` and
  `west releases physics`, readers get A, and an investigation accuses nobody. With `east` for
  `west`, FINAL stays, since the order of names decides. SPEC.md allows this one write.
- **A cheat can go unaccused if one replica missed its trick.** With `--corrupt 1`, the lines
  `stop 1`, `east forges physics A`, `start 1` and `north investigates physics` gave "accuses no
  branch" on 49 of 100 seeds, in the same words as for a clean record.

### What was tried, and found nothing else

- 30,000 random scripts full of cancels, tricks, removals and outages, on 1 to 10 replicas, with
  corrupt ones, loss, repeats and `--expel`. None panicked. Within the corruption limit, a separate
  checker of the printed lines found no second value, skipped number, false name or second surfacing
  write. For the branches that never cheat, it found no stale read, unfair refusal or accusation,
  lost step, wrong count of cancelled steps, or result from a cancelled one.
- Odd text: a byte order mark, CR LF, control codes, an empty script, a stray `&`, a branch, record
  and value all called `cancel`, the largest version number, and a folder or a missing file.
- Sizes: 20,000 cancelled writes, 3,000 writers that each investigate, and a 5 MB value each took
  under a second. On 1,000 replicas, a generated script with 333 corrupt took 3 s, and one write
  with 99% loss took 8 s.
