#!/bin/sh
# Runs the built program, $PROGRAM, with --prune on a cache of 20,000 stale objects, each in a folder
# of its own. It starts in an empty folder.
set -eu
. "$(dirname "$0")/helpers.sh"

awk 'BEGIN { for (n = 0; n < 20000; n++) print "cache/obj/" n % 200 "/" n }' > folders
xargs mkdir -p < folders
awk 'BEGIN {
  entry = "{\"name\": \"%s\", \"size\": 0, \"last_used\": \"%d-01-01T00:00:00Z\", \"inputs\": []}"
  printf "{\"artifacts\": [" entry, "app", 9999
}
{
  file = $0 "/out.o"
  printf ",\n" entry, substr(file, 7), 2020
  printf "" > file
  close(file)
}
END { print "]}" }' folders > cache/manifest.json

# A kept link, an unlisted file and an empty folder each keep what they need.
ln -s obj/0/0 cache/app
touch cache/obj/1/1/.lock
mkdir cache/obj/2/empty

sweep 0 'sh accepts.sh' cache --prune

grep -qx '# Empty folders to remove: 20,195.' accepted
expect_output 'Deleted 20,000 artifacts and freed 0 bytes. Empty folders removed: 20,195.'
test -d cache/app
test "$(cd cache && find obj | LC_ALL=C sort | tr '\n' ' ')" \
  = 'obj obj/0 obj/0/0 obj/1 obj/1/1 obj/1/1/.lock obj/2 obj/2/empty '
