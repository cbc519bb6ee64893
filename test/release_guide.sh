#!/bin/sh
# Checks that a user can release README.md's examples, and that they print what it says.
set -eu
. test/helpers/user_project.sh

# Prints the example that has this number, counting from 1.
example() {
  awk -v wanted="$1" '/^```/ { inside = /stet/ && ++count == wanted; next } inside' README.md
}

example 1 | release_and_expect "load grass.png" "hill times out" "field gets 3 bytes"

# The others add to the first one's import, and need a main that calls them.
{
  example 1 | sed -e '1s/ }$/, Limits, Pause }/' -e '/^fn main/,$d'
  example 2
  example 3
  cat <<'STET'
fn main() {
  load_scene(Clock.monotonic())
  load_from_bad_disk(Clock.monotonic())
}
STET
} | release_and_expect "load grass.png" "beach is refused" "load face.png" "hill gets 3 bytes" \
  "load grass.png" "hill fails: down" "field fails: down" "load grass.png"
