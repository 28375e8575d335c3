#!/bin/sh
# README.md's example of keeping people apart can be released from a new project, with
# `must terminate`. That one release needs most of the proofs. The scripts in slow/ make the others.
set -eu
. test/support/caller.sh

extract_examples
example=$(grep -l lowest_keeping_apart "$work"/example*.stet | head -n 1)
release_and_run "$(with_must_terminate "$example")" "${example%.stet}.txt"
