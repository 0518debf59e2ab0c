#!/bin/sh
# Runs each program in README.md as a user would, and compares what it prints with the block of text
# that follows it.
set -eu

package=$PWD
work=$(mktemp -d)
trap 'rm -rf "$work"' EXIT

awk -v work="$work" '
  /^```stet$/ { count += 1; file = work "/" count ".stet"; next }
  /^```text$/ { file = work "/" count ".txt"; next }
  /^```$/ { file = "" }
  file { print > file }
' README.md

stet new "$work/user" tool empty > /dev/null
cd "$work/user"
stet add "$package" local/resumable > /dev/null

for program in "$work"/*.stet; do
  cp "$program" src/main.stet
  stet run src/main.stet > "$work/printed"
  diff "${program%.stet}.txt" "$work/printed"
done
