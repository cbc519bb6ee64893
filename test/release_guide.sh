#!/bin/sh
# Checks that a user can release README.md's first example.
set -eu
. test/helpers/user_project.sh

# Prints the example that has this number, counting from 1.
example() {
  awk -v wanted="$1" '/^```/ { inside = /stet/ && ++count == wanted; next } inside' README.md
}

example 1 | release_and_expect "load grass.png" "hill times out" "field gets 3 bytes"
