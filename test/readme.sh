#!/bin/sh
# Each example in README.md can be released from a new project, and prints the indented lines that
# come next there.
set -eu
. test/support/caller.sh

awk -v work="$work" '
  /^```stet/ { example = work "/example" ++count; state = "code"; next }
  state == "code" { if (/^```/) state = "before"; else print > (example ".stet"); next }
  state != "" && /^    / { state = "output"; print substr($0, 5) > (example ".txt"); next }
  state == "output" { state = "" }
' README.md

for example in "$work"/example*.stet; do
  echo "Releasing $(basename "$example")"
  release_and_run "$example" "${example%.stet}.txt"
done

echo "Releasing example1.stet with must terminate"
release_and_run "$(with_must_terminate "$work/example1.stet")" "$work/example1.txt"
