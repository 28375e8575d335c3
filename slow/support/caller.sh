# Sourced by the scripts that try the package as a caller would, from a project of their own. A
# caller's release repeats the package's proofs by itself, so the package's own proofs can pass
# while those fail.

package=$PWD
work=$(mktemp -d)
trap 'rm -rf "$work"' EXIT

# Releases the file $1 as the program of a new project, and checks that it prints the file $2.
# The file $3, if there is one, is another of its modules.
release_and_run() (
  project=$(mktemp -d "$work/project.XXXXXX")
  stet new "$project" tool empty
  cp "$1" "$project/src/main.stet"
  if [ $# -gt 2 ]; then cp "$3" "$project/src/"; fi
  cd "$project"
  stet add "$package" local/pairings
  stet release
  out/main > printed
  diff "$2" printed
)

# Makes a copy of the program $1 that says `must terminate`, and prints its name.
with_must_terminate() {
  { echo "must terminate"; cat "$1"; } > "$1.terminating"
  echo "$1.terminating"
}

# Writes README.md's examples to $work/exampleN.stet, and what each prints to $work/exampleN.txt.
extract_examples() {
  awk -v work="$work" '
    /^```stet/ { example = work "/example" ++count; state = "code"; next }
    state == "code" { if (/^```/) state = "before"; else print > (example ".stet"); next }
    state != "" && /^    / { state = "output"; print substr($0, 5) > (example ".txt"); next }
    state == "output" { state = "" }
  ' README.md
}
