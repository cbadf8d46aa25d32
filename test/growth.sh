#!/bin/sh
# Makes each part of a run long in turn. Each script takes a few seconds at most, and would take
# minutes if every step or round went through all of that part.
count=100000
status=0

# play NAME OPTION..., with the script in script.txt
play() {
  name=$1
  shift
  timeout 60 "$PROGRAM" run script.txt "$@" > out.txt && return
  echo "$name: exit code $?"
  status=1
}

# Prints a line over and over, with its number in place of %g.
numbered() { seq -f "$1" "$count"; }

echo "east stockpiles physics $(seq -s ' ' "$count")" > script.txt
play 'values in a stockpile'

{ numbered 'east abandons physics %g'; echo 'east releases physics'; } > script.txt
play 'writes that are held back'

numbered 'north writes record%g A' > script.txt
play 'records' --corrupt 1

numbered 'branch%g writes physics A' > script.txt
play 'writers of one record'

{ numbered 'remove branch%g'; numbered 'branch%g reads physics'; } > script.txt
play 'removals'

numbered 'branch%g reads physics &' | tr '\n' ' ' | sed 's/& $//' > script.txt
play 'steps on one line' --loss 30

{ echo 'stop 1 & stop 2'; numbered 'north reads record%g'; echo 'start 1'; } > script.txt
play 'steps that one branch has waiting'

{ echo 'stop 1 & stop 2'; numbered 'branch%g reads physics'; echo 'start 1'; } > script.txt
play 'branches that are waiting'

{ numbered 'north writes physics %g'; numbered 'south investigates physics # %g'; } > script.txt
play 'writes before an investigation' --corrupt 1

numbered 'branch%g' | sed 's/.*/& forges & A \& north investigates &/' > script.txt
play 'records with charges' --corrupt 1 --expel

{ numbered 'branch%g forges physics A'; echo 'north investigates physics'; } > script.txt
play 'branches that are accused at once' --expel

{ echo 'stop 1 & stop 2'; numbered 'north reads record%g'; echo 'cancel north'; } > script.txt
play 'steps that are cancelled at once'

{ echo 'stop 1 & stop 2'; numbered 'branch%g reads physics'; numbered 'cancel branch%g'; } > script.txt
play 'branches that are cancelled'

{ numbered 'north writes record%g A & cancel north'; numbered 'north writes record%g B'; } > script.txt
play 'records with cancelled writes' --corrupt 1

{ numbered 'east abandons physics %g'; numbered 'east releases physics & cancel east # %g'; } > script.txt
play 'releases that are cancelled'

exit "$status"
