#!/bin/sh
# Each example in README.md can be released from a new project, with or without `must terminate`,
# and prints the indented lines that come next there.
set -eu
. slow/support/caller.sh

extract_examples
for example in "$work"/example*.stet; do
  echo "Releasing $(basename "$example")"
  release_and_run "$example" "${example%.stet}.txt"
  release_and_run "$(with_must_terminate "$example")" "${example%.stet}.txt"
done
