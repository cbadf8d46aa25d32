# Reviews

## 2027-01-09, after the ticket that added `cancel`

### Bugs

**1. A branch that has just been expelled still finishes its cancelled write, which can replace the
final key for good.** It's narrow: the branch has to accuse itself, with a write waiting behind the
investigation. Run this with `--expel --seed 111` (or 209, or 581):

    south forges physics X
    south writes physics DRAFT & stop 1 & stop 2 & stop 3 & stop 4
    cancel south
    start 1 & start 2 & start 3 & start 4
    north writes physics FINAL
    south investigates physics & south writes physics NEW
    west reads physics

West should read `v1/north = FINAL`. South loses its key straight after the accusations, before the
write of NEW has its turn, and NOTES.md says that a write finishes a cancelled one "only while its
branch has its key". West does read FINAL if the two steps of line 6 are on separate lines. As it
stands, the program prints this, and ends with "Every rule held.":

    > south investigates physics & south writes physics NEW
      south accuses south over physics: forging
      south has lost its key
      surfaced: physics v1/south = DRAFT, after south was removed
      refused: south preparing physics v2/south = NEW: the writer didn't sign it
    > west reads physics
      west read physics v1/south = DRAFT

### For the owner to decide

README.md or NOTES.md names each of these gaps. Each run ends with "Every rule held."

- **A cancelled draft can still land on top of the final key,** which is what the ticket set out to
  stop. It happens if the outage begins during the write. This is the open question in NOTES.md.
  - A reader can do it, and the draft then stays until someone writes again. With `--seed 11`, these
    lines end with west reading DRAFT: `south writes physics DRAFT & stop 1 & stop 2 & stop 3`,
    `cancel south`, `start 1 & start 2 & start 3`, `north writes physics FINAL`,
    `west reads physics`.
  - South's next write can do it. With `--seed 12`, west reads FINAL and then DRAFT:
    `south writes physics DRAFT & stop 1 & stop 2`, `cancel south`, `start 1 & start 2`,
    `north writes physics FINAL`, `west reads physics`, `south writes physics NEW & remove south`,
    `west reads physics`. South is removed before it can write over the draft, so it never will.
  - `south cancelled 1 step` is printed whether or not the write may still land. Should it warn?
- **A removed branch's one late write can replace a key that was written after the removal.** After
  `west stockpiles physics A`, `remove west`, `north writes physics FINAL` and
  `west releases physics`, readers get A, and an investigation accuses nobody. With `east` for
  `west`, FINAL stays, since the order of names decides. SPEC.md allows this one write.
- **A cheat can go unaccused if one replica missed its trick.** With `--corrupt 1`, the lines
  `stop 1`, `east forges physics A`, `start 1` and `north investigates physics` gave "accuses no
  branch" on 49 of 100 seeds, in the same words as for a clean record.

### What was tried, and found nothing else

- 30,000 random scripts full of cancels, tricks, removals and outages, on 1 to 10 replicas, with
  corrupt ones, loss, repeats and `--expel`. None panicked. Within the corruption limit, a separate
  checker of the printed lines found no second value, skipped number, false name or second surfacing
  write. For the branches that never cheat, it found no stale read, unfair refusal or accusation,
  lost step, wrong count of cancelled steps, or result from a cancelled one.
- Odd text: a byte order mark, CR LF, control codes, an empty script, a stray `&`, a branch, record
  and value all called `cancel`, the largest version number, and a folder or a missing file.
- Sizes: 20,000 cancelled writes, 3,000 writers that each investigate, and a 5 MB value each took
  under a second. On 1,000 replicas, a generated script with 333 corrupt took 3 s, and one write
  with 99% loss took 8 s.

## 2027-01-09, a second look at the same code

This one looked at investigations, runs with too many corrupt replicas, joined scripts and memory.
The bug above is still there, and is worse than these.

### Bugs

**2. Releasing a stockpile of one value can get its branch accused and expelled.** One stopped
replica is enough, on each of 200 seeds. Run this with `--expel`:

    stop 4
    east stockpiles physics A
    start 4
    east releases physics
    north investigates physics

README.md says that a stockpile of one value goes unaccused, "since nothing is refused", and that
"releasing it earns no charge either, even after a removal". So north should accuse no branch, as it
does with replica 1 in place of 4. A quorum is running, but the stockpile prints nothing at all, and
then:

    > east releases physics
      refused: east storing physics v1/east = A: the certificate is forged
    > north investigates physics
      north accuses east over physics: forging
      east has lost its key

With no outage, `east abandons physics A & remove east` and then the last two lines accuse east of
forging on 56 of 200 seeds, such as 4. In both scripts the write never earned a certificate, and the
table of charges supports the accusation, so the owner may prefer to narrow README.md's promise.

**3. With 1,000 replicas, finished writes take gigabytes.** README.md gives the cost as about 25 MB
for "each write that's under way". This script has one under way at a time, so it should need about
that much:

    for i in $(seq 200); do echo "north writes r$i A"; done | tmp/main run - --replicas 1000

It took 5.4 GB. 50 records took 1.35 GB and 10 took 270 MB, which is 27 MB for every record that has
ever been written. The same 200 writes to a single record took 163 MB.

**4. When two scripts are joined, a removed branch can seem to go on writing.** It's narrow: the
second file has to begin with a byte order mark, as some Windows editors save it, and then a step.

    printf 'east writes physics A\nremove east\n' > a.txt
    printf '\357\273\277east writes physics B\nnorth reads physics\n' > b.txt
    cat a.txt b.txt | tmp/main run -

The write of B should be refused, since east has lost its key and b.txt by itself is read as east's.
Calling the script bad input would do too. The program takes the mark as part of a new branch's
name, and prints it, where it can't be seen. So the run shows `east has lost its key`, then
`east wrote physics v2/east = B`. North reads B, no write is listed as surfacing, and it ends with
"Every rule held."

### For the owner to decide

README.md or NOTES.md gives the rule behind each of these. Each run ends with "Every rule held."

- **A missing space in a stockpile swallows the next step.** In
  `east stockpiles physics A B& remove east`, the words `B&`, `remove` and `east` become values.
  East keeps its key, and after `east releases physics` readers get `v4/east = east`.
- **A misspelled removal is accepted if an impersonation has the same slip.** After
  `east impersonates physics A as nroth`, `remove nroth` says that nroth has lost its key, and north
  goes on writing.
- **A release that meets an outage can't be tried again.** With `--seed 11`, after
  `east abandons physics A`, `east releases physics & stop 1 & stop 2` and `start 1 & start 2`,
  another release prints nothing, and east's writes to physics are still refused for want of a
  receipt. A release that's cancelled does keep what it held back.

### What was tried, and found nothing else

- 30,000 random scripts, of which 11,533 had too many corrupt replicas. A separate checker compared
  each summary and exit code with the lines above it, and checked the order of expulsions. No second
  value, skipped number, second surfacing write or false accusation ended in "Every rule held."
- The 20,000 of them that were drawn without cancels printed just what the build from before that
  ticket prints. So did the 10,000 without investigations, against the build from before those.
- Each trick and then an investigation, on 100 seeds, with and without corrupt replicas and faults.
- The limits of the options, a link, a pipe, a full disk, UTF-16, a file cut short, Hindi and
  Persian words, a script given twice, and `run`'s own output as a script. Generated scripts ran on
  1, 2, 3 and 1,000 replicas.
- Sizes: 50,000 writers on one line, outages, impersonations or releases each took under 4 s. Two
  limits together are slow. On 1,000 replicas, one write with `--repeats 99` took 55 s and 1 GB, and
  a write and an equivocation with `--loss 99` took 49 s.
