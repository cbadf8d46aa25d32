#!/bin/sh
# Runs the commands in the README's console blocks, which have to print just what it shows.
set -e
project="$(dirname "$0")/.."
mkdir tmp
ln -s "$PROGRAM" tmp/main
cp -R "$project/examples" .

sed -n '/^```console$/,/^```$/p' "$project/README.md" | grep -v '^```' > shown.txt
sed -n 's/^\$ //p' shown.txt | while read -r command; do
  echo "\$ $command"
  sh -c "$command"
done > printed.txt
diff shown.txt printed.txt
