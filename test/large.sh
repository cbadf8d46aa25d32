#!/bin/sh
# Plays a long script, a wide cluster and a dreadful network through the built program.
set -e

# play LINES REPLICAS OPTION...
play() {
  lines=$1 replicas=$2
  shift 2
  "$PROGRAM" generate --lines "$lines" --replicas "$replicas" > script.txt
  "$PROGRAM" run script.txt --replicas "$replicas" "$@" > out.txt
  test "$(tail -n 1 out.txt)" = 'Every rule held.'
  test "$(grep -cE '^  refused: (north|south|west) |waiting for a quorum' out.txt)" = 0
}

play 50000 4 --corrupt 1 --loss 10 --repeats 10
play 50 301 --corrupt 100 --loss 10
play 20 4 --loss 99
play 20 4 --repeats 99

# As many corrupt replicas as may be, of the most that there can be, fail to frame north.
printf 'north writes physics A\neast forges physics B\nsouth investigates physics\n' |
  "$PROGRAM" run - --replicas 1000 --corrupt 333 --expel > out.txt
test "$(grep -E 'accuses|lost its key' out.txt)" = '  south accuses east over physics: forging
  east has lost its key'

echo 'north writes physics A' | "$PROGRAM" run - --replicas 1000 > out.txt
diff - out.txt <<'END'
1,000 replicas, 0 corrupt, quorum 667, seed 1

> north writes physics A
  certified: physics v1/north = A
  north wrote physics v1/north = A

Accepted versions:
  physics v1/north = A
Refused tricks:
  none
Writes that surfaced after a removal:
  none
Messages: 6000 sent, 0 lost, 0 repeated.
Every rule held.
END
