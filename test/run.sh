#!/bin/sh
# Runs the built program, $PROGRAM, on a real cache. It starts in an empty folder.
set -eu

mkdir cache
echo '{"artifacts": [{"name": "a", "size": 0, "last_used": "2020-01-01T00:00:00Z", "inputs": []}]}' \
  > cache/manifest.json
VISUAL='sed -i 1d' "$PROGRAM" cache | grep -q 'Already missing: 1'
