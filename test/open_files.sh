#!/bin/sh
# Checks that the process's limit on open files doesn't hold back the demo proxy's fetches.
set -eu
scratch=$(mktemp -d)
trap 'rm -rf "$scratch"' EXIT
stet build test/helpers/rush.stet -o "$scratch/rush"
(ulimit -n 1024 && "$scratch/rush") > "$scratch/printed"
diff - "$scratch/printed" <<'END'
no limits: 1000 served, 0 refused, 0 timed out
1000 places: 1000 served, 0 refused, 0 timed out
600 places: 600 served, 400 refused, 0 timed out
END
