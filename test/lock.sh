#!/bin/sh
# Runs the built program, $PROGRAM, while a build holds the cache's lock for a long time. It starts in
# an empty folder.
set -eu
if ! command -v flock > /dev/null; then
  echo "there's no flock here" > "$SKIP_FILE"
  exit 0
fi

mkdir cache
echo '{"artifacts": []}' > cache/manifest.json

# The build ends 12 seconds after sweep has first spoken, in case it would speak again.
flock cache timeout 90 sh -c 'touch started; until [ -s err ]; do sleep 0.1; done; sleep 12' &
until [ -e started ]; do sleep 0.1; done
("$PROGRAM" cache --print > out 2> err; times > spent)
wait

grep -q '^# As proposed' out
test "$(wc -l < err)" -eq 1
grep -q "a build or another run holds the cache's lock.*pause them" err || { cat err; exit 1; }

# It computed for less than a second of that.
awk -F '[ms ]+' 'NR == 2 { exit !($1 * 60 + $2 + $3 * 60 + $4 < 1) }' spent
