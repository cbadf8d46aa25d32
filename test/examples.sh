#!/bin/sh
# Plays the examples through the built program.
set -e
examples="$(dirname "$0")/../examples"

# Prints one section of the report in out.txt, without its title.
section() { sed -n "/^$1:/,/^[A-Z]/s/^  //p" out.txt; }

"$PROGRAM" run "$examples/stockpile.txt" > out.txt
test "$(section 'Writes that surfaced after a removal')" = 'physics v2/east = AAAA'

"$PROGRAM" run "$examples/tricks.txt" > out.txt
test "$(section 'Accepted versions')" = 'physics v1/north = ABCD'

"$PROGRAM" run "$examples/half_finished.txt" > out.txt
grep -qx '  south read physics v1/east = ABCD, after writing it back' out.txt
grep -qx '  west read physics v1/east = ABCD' out.txt

"$PROGRAM" run "$examples/investigation.txt" --expel > out.txt
test "$(section 'Accused branches')" = 'east: forging, impersonating (removed)'

"$PROGRAM" run "$examples/cancel.txt" > out.txt
test "$(section 'Accepted versions')" = 'physics v1/north = FINAL'

status=0
"$PROGRAM" run "$examples/tricks.txt" --corrupt 2 > out.txt || status=$?
test "$status" = 1
