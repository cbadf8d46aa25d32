#!/bin/sh
# A stockpile of 200,000 values takes a few seconds, unless each of its rounds goes through them all.
set -e

echo "east stockpiles physics $(seq -s ' ' 200000)" > script.txt
timeout 60 "$PROGRAM" run script.txt > out.txt
test "$(tail -n 1 out.txt)" = 'Every rule held.'
