# A register with dishonest writers

A coaching institute keeps its answer keys on several servers, called *replicas*, and lets its
branch computers update them. Some branches may cheat, and some replicas may be corrupt and help
them. This program has the rules that honest replicas and branches follow. You give it a script of
what the branches do, and it plays that on a simulated network. It then reports which versions were
accepted, which tricks were refused, and which writes surfaced after their branch was removed.

## A first run

Build the program with `stet build`, which writes tmp/main. This script has north write the key for
physics, and then has east cheat:

```console
$ cat examples/stockpile.txt
# East tries to keep two answer keys in hand for after its removal. Only one gets through.
north writes physics ABCD
east stockpiles physics AAAA BBBB
remove east
east releases physics
south reads physics
```

Play it with `run`:

```console
$ tmp/main run examples/stockpile.txt
4 replicas, 0 corrupt, quorum 3, seed 1

> north writes physics ABCD
  certified: physics v1/north = ABCD
  north wrote physics v1/north = ABCD
> east stockpiles physics AAAA BBBB
  certified: physics v2/east = AAAA
  refused: east preparing physics v3/east = BBBB: the writer showed no receipt for its last write
  refused: east preparing physics v3/east = BBBB: the receipt is forged
> remove east
  east has lost its key
> east releases physics
  surfaced: physics v2/east = AAAA, after east was removed
  east had physics v2/east = AAAA stored at 4 replicas
  refused: east preparing physics v3/east = BBBB: the writer didn't sign it
  refused: east storing physics v3/east = BBBB: the certificate is forged
> south reads physics
  south read physics v2/east = AAAA

Accepted versions:
  physics v1/north = ABCD
  physics v2/east = AAAA
Refused tricks:
  1 because the certificate is forged
  1 because the receipt is forged
  1 because the writer didn't sign it
  1 because the writer showed no receipt for its last write
Writes that surfaced after a removal:
  physics v2/east = AAAA
Messages: 94 sent, 0 lost, 0 repeated.
Every rule held.
```

Each line of the script is printed after `>`, with what it led to. East got the replicas to approve
AAAA, and held that write back. They refused to approve BBBB while AAAA was unfinished. So after
east's removal only AAAA could surface, and the rules allow one such write for each record.

The report at the end also lists the accused branches, if the script has an investigation. The
program exits with 0 if every rule held, with 1 if a rule was broken, and with 2 for bad input.

## What's proved, in short

As long as fewer than a third of the replicas are corrupt, these are proved:

- Two different values are never accepted for the same version and writer, no version number is
  skipped, and nobody can write in another branch's name.
- A removed branch has at most one unfinished write to each record that can surface later.
- A read gives nothing older than a write or a read that ended before it began.
- A branch that has begun no trick is never accused, and is never refused while it has its key.

It's only tested that steps do end, that scripts are read correctly, and that the printed report is
right. The signatures are simulated, and aren't real cryptography. "What's proved, and what's
tested" below has the details.

## How it works

A *record* is one answer key, such as physics. Its versions look like `v2/east`, and are ordered by
number and then by writer. A *quorum* is enough replicas to decide something, such as three of four.
A branch signs its writes with its *key*, which it loses when it's removed.

- **A write** gets a quorum to approve one exact value for the next number. Those approvals are its
  *certificate*, and to get them it has to show the certificate of the version before. It then has a
  quorum store the value, and keeps their word as a *receipt*. The branch has to show that receipt
  before it can prepare another write to that record.
- **A read** takes the newest certificate from a quorum, and writes it back if it's half finished.
- **An investigation** asks a quorum which branches' requests they've refused, and accuses a branch
  if enough of them agree.

## Commands and options

`tmp/main run SCRIPT` plays a script from a file, or from standard input if SCRIPT is `-`.

| Option | Default | Range | What it sets |
|-|-|-|-|
| `--replicas N` | 4 | 1 to 1,000 | How many replicas there are |
| `--corrupt N` | 0 | 0 to one less than a quorum | How many of them, counting from the last, help the cheats |
| `--loss N` | 0 | 0 to 99 | The percentage of messages that are lost |
| `--repeats N` | 0 | 0 to 99 | The percentage of deliveries that are repeated |
| `--seed N` | 1 | 0 to 2^64 - 1 | The order of messages, and which of them go wrong |
| `--expel` | off | on or off | Whether each branch that an investigation accuses is removed |

`tmp/main generate` prints a made-up script.

| Option | Default | Range | What it sets |
|-|-|-|-|
| `--lines N` | 20 | 0 to 2^56 | How many lines it makes up. One more may follow, to start a stopped replica |
| `--replicas N` | 4 | 1 to 1,000 | How many replicas the script may stop and start |
| `--seed N` | 1 | 0 to 2^64 - 1 | Which script it makes up |

A value outside its range is bad input, and the same seed always gives the same output. This plays a
made-up script on a bad network, with two corrupt replicas of seven:

    tmp/main generate --lines 100 --replicas 7 | tmp/main run - --replicas 7 --corrupt 2 --loss 20 --repeats 10

Of n replicas, the rules allow f = (n - 1) / 3 to be corrupt, and a quorum is (n + f) / 2 + 1, both
rounded down. You can ask for more than f, to see a rule break:

    tmp/main run examples/tricks.txt --corrupt 2

### Time and memory

Time grows with the square of the number of replicas, since each replica checks a certificate that
names a quorum. Memory grows with the replicas times the writes, finished or not, since every
replica's word that it approved or stored a write is kept until the run ends. With 1,000 replicas, a
record's first write keeps about 1 MB, so 200 records take about 200 MB. A later write keeps 0.4 MB,
or 0.8 MB if it's its branch's first to that record, and a write takes another 0.5 MB while it's
under way. Those figures are for short words, and each byte of a write's value or names adds up to
about 6 KB.

## Scripts

Lines run in order, and steps joined by `&` run at the same time. Names and values are single words,
`&` has a space on each side, and a word that starts with `#` begins a comment. A line ends at LF,
CR LF or a bare CR, in any mixture.

Byte order marks (U+FEFF) at the start of any line are ignored, so scripts can be joined. One
anywhere else, outside a comment, is bad input. Other invisible characters, such as a zero-width
space, stay part of their word, so two names that look the same may still be different branches.

| Step | What happens |
|-|-|
| `north writes physics ABCD` | An honest write |
| `north reads physics` | An honest read |
| `north investigates physics` | Asks the replicas who has cheated on that record |
| `east equivocates physics AAAA BBBB` | Seeks two values for one version |
| `east jumps physics AAAA to 99` | Chooses its own version number |
| `east forges physics AAAA` | Stores a value that nobody approved |
| `east impersonates physics AAAA as north` | Writes in another branch's name |
| `east abandons physics AAAA` | Stores a write at replica 1 alone |
| `east stockpiles physics AAAA BBBB ...` | Seeks a run of certificates, and stores none |
| `east releases physics` | Sends what it abandoned or stockpiled, even after its removal |
| `remove east` | Takes away the branch's signing key |
| `cancel south` | Drops the branch's steps that haven't ended |
| `stop 2`, `start 2` | Stops a replica, or starts it again |

A stopped replica, honest or corrupt, drops the messages that reach it, and remembers everything
when it starts again. The steps from `equivocates` to `releases` are called *tricks*.

A stockpile's value that has `&` anywhere in it is bad input, since a missing space would otherwise
turn the next step into values. Other words may have one, such as a record called `R&D`. So
`east stockpiles physics& remove east` is read as one step, on a record called `physics&`.

A stockpile's first value goes to a bare quorum: the highest-numbered replicas that are running when
its opening query ends, or the highest-numbered of all if fewer than a quorum are. A release that
runs to its end is spent, even if an outage kept it from a quorum, so another sends nothing.

A script that removes or cancels a name which none of its steps uses as a branch is bad input, and
nothing runs. A name is used if it does a step, before or after that order, or follows `as` in an
impersonation. A record, a value, a comment, a removal or a cancel doesn't count, and capitals
matter.

## Cancelling steps

Here south calls off a draft that's waiting out an outage, so that it can't land on top of the final
key:

```console
$ tmp/main run examples/cancel.txt
4 replicas, 0 corrupt, quorum 3, seed 1

> stop 1 & stop 2
  replica 1 is stopped
  replica 2 is stopped
> south writes physics DRAFT
> north writes physics FINAL
> cancel south
  south cancelled 1 step
> start 1
  replica 1 is running
  certified: physics v1/north = FINAL
  north wrote physics v1/north = FINAL
> west reads physics
  west read physics v1/north = FINAL

Accepted versions:
  physics v1/north = FINAL
Refused tricks:
  none
Writes that surfaced after a removal:
  none
Messages: 35 sent, 0 lost, 0 repeated.
Every rule held.
```

`cancel south` drops south's step under way and those queued behind it, on every record, and prints
how many, or `south has no step to cancel`. It works for any step and any branch, even a removed
one. It needs no quorum and sends no message. Joined by `&`, it takes effect at some point in that
line's work, as `stop` does. A dropped step prints no result afterwards, and isn't counted as
waiting. The branch's later steps run as usual.

A cancel isn't a trick. A trick that had begun still counts as begun, and what tricks held back
stays held back.

**A cancel can't take back what was sent.** A write that's dropped during its opening query, as
above, leaves no trace. One that had got further may still be certified, and a reader may complete
it. The replicas also hold its writer to it. So that branch's next write to the record finishes the
cancelled one first, and then writes over it, and readers can get the cancelled value in between.
Once the branch has lost its key, by a removal or by `--expel`, it sends nothing more for the
cancelled write, though its reads write back a half-finished one as anyone's do.
The "certified" and "surfaced" lines and "Accepted versions" tell what the replicas did, so they may
name a cancelled write.

## Finding out who cheated

Here east is caught and expelled, and north isn't blamed for what was sent in its name:

```console
$ tmp/main run examples/investigation.txt --expel
4 replicas, 0 corrupt, quorum 3, seed 1

> north writes physics ABCD
  certified: physics v1/north = ABCD
  north wrote physics v1/north = ABCD
> east impersonates physics AAAA as north
  refused: east preparing physics v2/north = AAAA: the writer didn't sign it
  refused: east storing physics v2/north = AAAA: the certificate is forged
> west abandons physics BBBB
  certified: physics v2/west = BBBB
  west had physics v2/west = BBBB stored at 1 replica
> south investigates physics
  south accuses east over physics: forging, impersonating
  east has lost its key

Accepted versions:
  physics v1/north = ABCD
  physics v2/west = BBBB (unfinished)
Refused tricks:
  1 because the certificate is forged
  1 because the writer didn't sign it
Accused branches:
  east: forging, impersonating (removed)
Writes that surfaced after a removal:
  none
Messages: 74 sent, 0 lost, 0 repeated.
Every rule held.
```

An honest replica remembers a request that it refuses as a *charge*, for that record, against the
branch that sent it. Charges outlast a stop, and are never used up.

| Refused because | Charge |
|-|-|
| another value is approved for that version | equivocating |
| the certificate or the receipt is forged | forging |
| the writer didn't sign it, and the sender isn't the writer | impersonating |
| the number isn't one above a certified one | jumping |
| the writer showed no receipt for its last write | stockpiling |

Any branch may investigate, even a cheat or a removed one. That isn't a trick, and changes no
record. It decides on the first quorum of answers, and a charge stands if more of them make it than
may be corrupt, whatever `--corrupt` is. With four replicas that takes two. `--expel` then removes
each accused branch that still has its key.

Corrupt replicas hide every real charge, and charge with forging each branch that has a certified
write to the record and has begun no trick. Every answer lists all its charges, so with corrupt
replicas an investigation's time grows with the number of the record's writers.

**Some cheating goes unaccused:**

- A write that's merely left unfinished, by `abandons` or by a stockpile of one value, since nothing
  is refused. Releasing it earns no charge either, even after a removal. The exception is a
  write that never earned a certificate, as when its branch had lost its key, or a replica stopped
  before approving it. Storing that is forging, even by `abandons` or `releases`.
- A trick that too few of the first quorum hold against the cheat, because the others are corrupt,
  were stopped when it was tried, or had no reason to refuse it. A later investigation may hear
  from other replicas, and decide otherwise.
- A removed branch's attempts to write in its own name, and a request for a number that its writer
  has gone past. Both are refused, but a branch that has never cheated can send them too.
- Anything that was done to a record that nobody investigates.

## What's proved, and what's tested

The proofs hold for any number of replicas, and any messages in any order, lost or repeated, as long
as fewer than a third of the replicas are corrupt. A write is *finished* once a quorum has stored
it. *Older* and *newer* compare versions, and not times. So a write that was left unfinished can
still replace one that was made after it.

The files that hold only proofs are in src/proofs, in a folder for each module that they're about.
The tests of a module are beside it, and those of whole runs are mostly in src/tests, by subject.

**Certificates** (src/proofs/cluster/certificates.stet)

- Two different values never earn certificates for the same version and writer.
- A certified number is 1, or exactly one above a certified number of the same record.
- Of a removed writer's writes to a record that ever earn certificates, at most one was unfinished
  when it was removed. A quorum never stores a write that has no certificate.
- If a writer has certificates for two writes to a record, the earlier one is finished.
- Nothing is certified in a branch's name unless it was signed with that branch's key. The simulator
  signs only when a branch sends a request, and only in that branch's name (`Simulation.send`).

**Reads and writes** (src/proofs/\*/reads_never_go_back.stet)

- An honest replica that has said it stored a write goes on answering with it, or a newer one.
- A read gives nothing older than a write that was finished when it began, and a write takes a
  higher number than any of those.
- The write that a read gives, or that a writer says it wrote, is finished by then. So a read never
  goes back before a write or a read that ended before it began.

**Honest branches** (src/proofs/\*/honest_service.stet, src/proofs/round/quorum_of_replies.stet)

- An honest replica answers every query that it's handed, and stores every real certificate.
- It approves any signed proposal whose number is one above the certificate that it shows, and above
  the receipt that it shows. The receipt has to be for the highest other number that the writer has
  signed for that record. A blank record needs no certificate, and a writer's first write to a
  record needs no receipt.
- A read or an investigation is never refused. Nor is a write, if its branch has its key and has
  never begun a trick, wherever its earlier steps were cancelled.
- A branch takes the steps that it's handed in order, begins each as soon as its turn comes, and
  drops none unless it's cancelled. A read, a write or an investigation otherwise only ends with its
  result or a refusal.
- An order to remove a branch takes that branch's key, and no order takes any other
  (`Simulation.obey`). No other code asks for a key to be taken.
- The honest replicas' replies are enough for a quorum, whatever the corrupt ones do.

**Investigations** (src/proofs/\*/fair_accusations.stet)

- No honest replica ever charges a branch that has begun no trick, and no investigation accuses or
  expels one. That holds even if it's impersonated, removed or cancelled.
- An honest replica that refuses a request holds the charge in the table above, against its sender,
  and gains no other by it. It never loses a charge, and answers with just those for the record.
- If every honest replica holds a charge when an investigation of that record begins, the
  investigation makes that accusation. It makes none that no honest replica holds.
- Expelling takes the key of each accused branch, and of no other (`Simulation.expel`). That it
  happens just with `--expel`, and when and in what order, is only tested.

**Cancels** (src/proofs/simulation/cancels.stet, src/proofs/branch/promises.stet)

- A cancel leaves its branch with no step, and counts those that it had. It leaves every other
  branch as it was, and no other order drops a step (`Simulation.obey`).
- A reply to a cancelled request changes nothing at its branch and gives no result, however late it
  comes. A branch gives no result while it has no step, or while it's finishing a cancelled write.
- A branch that has lost its key sends no request to finish a cancelled write (`Simulation.post`).
- **That doesn't mean that a cancelled write is never stored.** One that was past its opening query
  can still land, even on top of a later write (see "Cancelling steps"). It's only tested that one
  which is cancelled sooner leaves no trace.

**Stockpiles** (src/cheats.stet)

- While a quorum is running, none of the replicas that are picked for a stockpile's first value is
  stopped. Which ones are picked, when, and that the value goes to them, are only tested.

**Scripts** (src/script.stet)

- The script reader never accepts a script that removes or cancels a branch which none of its steps
  uses, and its check of those names refuses no other. Reading the words as steps is only tested,
  and so is which order the message names.

**Where the proofs stop**

- There's no real cryptography. The proofs are about a notary that records who endorsed and signed
  what, in src/notary.stet, and a network that never alters a message or misreports its sender.
- They cover the results that a branch hands to the simulator, and not the words that are printed.
- They don't say that a read or a write ever ends, or that the program can't panic or run out of
  memory.

**These are only tested,** by examples and by made-up scripts

- Honest reads and writes do end while a quorum of honest replicas runs, despite cheats and lost
  messages, and wait while there's no quorum.
- So does an investigation by any branch, once its turn has come. It decides on its first quorum of
  answers, and changes no record.
- The options and the script's orders take effect. A stopped replica drops what reaches it, and
  remembers what it knew.
- A cancel takes effect within its own line, so it drops no step on a later one. It sends no
  message, and what tricks held back stays held back.
- The script reader, the tricks, the corrupt replicas' lies and the report work as described.
- A step's memory grows in proportion to the number of replicas.
- The reason that a replica gives for refusing a proposal is true.
- `run` accepts the scripts that `generate` prints, and reads a script the same whichever line
  endings it has, and with or without byte order marks at the start of its lines.
- The audit agrees with a plain model, and hears of each read or write that goes back in a run, and
  of an honest branch that's held up.

**Checked at run time**

src/audit.stet checks every run as it goes, even one with too many corrupt replicas, and counts
endorsements for itself. It looks for a second value, a skipped number, a second certificate before
a write is finished, a second surfacing write, a read or a write that goes back, a certificate in a
false name, an honest branch that's refused, or kept waiting while a quorum of honest replicas runs,
and an accusation against a branch that has begun no trick. Those are rules 1 to 7 and 11 of
NOTES.md, and "Every rule held" is about them all. It says nothing about cancels, or about how long
a cheat's or a removed branch's investigation waits.
