#!/bin/sh
# Runs the commands in README.md's console blocks, and expects the output that's shown there.
set -eu

project=$(dirname "$0")/..
cp -R "$project/example" example
mkdir tmp
ln -s "$PROGRAM" tmp/main

sed -n '/^```console$/,/^```$/p' "$project/README.md" | grep -v '^```' > shown.txt
sed -n 's/^\$ //p' shown.txt | while read -r command; do
  printf '$ %s\n' "$command"
  sh -c "$command" 2>&1 || echo "exit code $?"
done | tr -d '\r' | diff shown.txt -
