#!/bin/sh
# Runs the built program, $PROGRAM, on a cache of 50,000 stale artifacts, all but one of which a
# kept folder links to, by way of an unlisted link. It starts in an empty folder.
set -eu
. "$(dirname "$0")/helpers.sh"

mkdir -p cache/obj cache/app
ln -s obj cache/latest
awk 'BEGIN {
  entry = "{\"name\": \"%s\", \"size\": 0, \"last_used\": \"%d-01-01T00:00:00Z\", \"inputs\": []}"
  printf "{\"artifacts\": [" entry, "app", 9999
  for (n = 0; n < 50000; n++) {
    printf ",\n" entry, "obj/" n, 2020
    file = "cache/obj/" n
    printf "" > file
    close(file)
    if (n > 0) print "../latest/" n > "targets"
  }
  print "]}"
}' > cache/manifest.json
xargs sh -c 'ln -s "$@" cache/app' sh < targets

sweep 0 'sh accepts.sh' cache

test "$(grep -c 'but needed by app$' accepted)" = 49999
expect_output 'Deleted 1 artifact and freed 0 bytes.'
test ! -e cache/obj/0
