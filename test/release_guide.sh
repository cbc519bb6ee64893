#!/bin/sh
# Checks that a user can release each of README.md's examples as it's shown, and that it prints
# what README.md says.
set -eu
. test/helpers/user_project.sh

# Prints README.md's block that has this language and this number, counting from 1.
block() {
  awk -v fence="\`\`\`$1" -v wanted="$2" \
    '/^```/ { inside = $0 == fence && ++count == wanted; next } inside' README.md
}

examples=$(grep -c '^```stet$' README.md)
for number in $(seq "$examples"); do
  block stet "$number" | release_and_expect "$(block text "$number")"
done
