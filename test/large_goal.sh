#!/bin/sh
# Runs the built program, $PROGRAM, with a goal on a cache of 300,000 artifacts that form one chain.
# Each needs the one before it, and every thousandth has 1 byte. It starts in an empty folder.
set -eu
. "$(dirname "$0")/helpers.sh"

mkdir -p cache/obj
awk 'BEGIN {
  entry = "{\"name\": \"obj/%d\", \"size\": %d, \"last_used\": \"%d-01-01T00:00:00Z\", \"inputs\": [%s]}"
  printf "{\"artifacts\": ["
  for (n = 0; n < 300000; n++) {
    size = (n % 1000 == 0)
    input = (n == 0 ? "" : "\"obj/" (n - 1) "\"")
    printf (n == 0 ? "" : ",\n") entry, n, size, 1700 + int(n / 1000), input
    file = "cache/obj/" n
    printf (size ? "x" : "") > file
    close(file)
  }
  print "]}"
}' > cache/manifest.json

"$PROGRAM" cache --free 0.002kB --print > printed
test "$(sed -n 1p printed)" = '# As proposed, it deletes 2,000 of 300,000 and frees 2 B.'
test "$(sed -n 2p printed)" = '# The goal is 2 B.'
test "$(grep -c 'but needed by obj/297000$' printed)" = 297000

# This user keeps the far end of what's proposed, and then accepts the shortfall.
cat > editor.sh <<'END'
cp "$1" shown
sed '/^#!/d; s/^delete obj\/298000 /keep obj\/298000 /' shown > "$1"
END
sweep 0 'sh editor.sh' cache --free 2

grep -qxF "#! As it stands, it frees 1 B. That's 1 B short of the goal of 2 B." shown
expect_output 'Deleted 1,999 artifacts and freed 1 byte.'
