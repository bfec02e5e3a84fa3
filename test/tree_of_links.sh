#!/bin/sh
# Runs the built program, $PROGRAM, on a cache whose stale folder app links to each of 100,000 stale
# files. The user marks app keep, and quits the reopened plan. It starts in an empty folder.
set -eu
unset VISUAL
count=100000

mkdir -p cache/obj cache/app
awk -v count=$count 'BEGIN { for (n = 0; n < count; n++) printf "obj/%032d.o\n", n }' > names
(cd cache && xargs touch) < names
sed 's|^|../|' names | xargs sh -c 'ln -s "$@" cache/app' sh

cat > editor.sh <<'END'
cp "$1" shown
sed 's/^delete app /keep app /' shown > "$1"
END

# Lists the artifacts, with the names in the given file as app's inputs.
list() {
  awk -v inputs="$1" 'BEGIN {
    entry = "{\"name\": \"%s\", \"size\": 0, \"last_used\": \"2020-01-01T00:00:00Z\", \"inputs\": ["
    printf "{\"artifacts\": [" entry, "app"
    while ((getline name < inputs) > 0) printf "%s\"%s\"", (listed++ ? ", " : ""), name
  }
  { printf "]},\n" entry, $0 }
  END { print "]}]}" }' < names > cache/manifest.json
}

# Runs the program, and prints the milliseconds that it computed for, which a busy machine affects
# less than the time that it took.
cost() {
  (EDITOR='sh editor.sh' "$PROGRAM" cache "$@" 2> err || times > spent)
  test "$(cat err)" = 'sweep: nothing was deleted: the plan was left unchanged'
  awk -F '[ms]' 'NR == 2 { printf "%d\n", ($1 * 60 + $2) * 1000 }' spent
}

expect_notes() {
  test "$(grep -c "^#! ^ can't be deleted: app is kept, and needs it$2\$" shown)" = "$1"
}

# However they're recorded, the needs are the same, so the cost should be about the same. Options
# may follow the description.
expect_like_links_alone() {
  shape=$1
  shift
  spent=$(cost "$@")
  if [ "$spent" -gt $((3 * links_alone)) ]; then
    echo "$shape: $spent ms, against $links_alone ms with the links alone"
    failed=1
  fi
}

list /dev/null
links_alone=$(cost)
expect_notes $count ' (through the link app/.*)'
failed=0

list names
expect_like_links_alone 'with each link as an input too'
expect_notes $count ''

sed -n 'n; p; p' names | sort -r > repeated
list repeated
expect_like_links_alone 'with half of them as inputs, twice each and backwards, and a goal' --free 1tb
expect_notes $((count / 2)) ''
expect_notes $((count / 2)) ' (through the link app/.*)'

list names
rm -r cache/app
mkdir cache/app
expect_like_links_alone 'with the inputs alone'
expect_notes $count ''

exit $failed
