#!/bin/sh
# Runs each command that README.md shows, and checks that it prints just what's shown below it.
set -eu

project="$(dirname "$0")/.."
mkdir tmp examples
ln -s "$PROGRAM" tmp/main
cp "$project/examples/backbone.json" examples

# The examples are the README's only lines that are indented by four spaces.
sed -n 's/^    //p' "$project/README.md" > shown
sed -n 's/^\$ //p' shown > commands
[ -s commands ]

while read -r command; do
  printf '$ %s\n' "$command"
  sh -c "$command" < /dev/null || [ $? = 1 ]  # A setting that fails exits with 1.
done < commands > printed

grep -v '^$' printed | diff shown -
[ -s tmp/surge.csv ]
