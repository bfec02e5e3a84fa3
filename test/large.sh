#!/bin/sh
# Runs the built program, $PROGRAM, on a cache of 50,000 artifacts that form one chain, with a
# sparse 300 GB toolchain at its far end. It starts in an empty folder.
set -eu
. "$(dirname "$0")/helpers.sh"

mkdir -p cache/obj
dd if=/dev/null of=cache/obj/0 bs=1 seek=300000000000 2> /dev/null
awk 'BEGIN {
  print "{\"artifacts\": ["
  entry = "{\"name\": \"obj/%d\", \"size\": %s, \"last_used\": \"%d-01-01T00:00:00Z\", \"inputs\": [%s]}"
  printf entry, 0, "300000000000", 2020, ""
  for (n = 1; n < 50000; n++) {
    printf ",\n" entry, n, 0, (n == 49999 ? 9999 : 2020), "\"obj/" (n - 1) "\""
    file = "cache/obj/" n
    printf "" > file
    close(file)
  }
  print "]}"
}' > cache/manifest.json

# This user first marks all but the head of the chain, and then the head too.
cat > editor.sh <<'END'
cp "$1" shown
if grep -q '^#!' shown; then
  sed 's/^keep/delete/' shown > "$1"
else
  sed '/^keep *obj\/49999 /!s/^keep/delete/' shown > "$1"
fi
END
sweep 0 'sh editor.sh' cache

test "$(grep -c "^#! ^ can't be deleted: obj/49999 is kept" shown)" = 49999
expect_output 'Deleted 50,000 artifacts and freed 300.0 GB (300,000,000,000 bytes).'
test -z "$(ls cache/obj)"
test "$(tr -d ' \n' < cache/manifest.json)" = '{"artifacts":[]}'
