#!/bin/sh
# Runs the built program, $PROGRAM, on a real cache with read-only folders. It starts in an empty
# folder.
set -eu
. "$(dirname "$0")/helpers.sh"
trap 'chmod -R u+w cache' EXIT

# No mode stops root, so the program is run without that power.
mkdir cache
if [ "$(id -u)" = 0 ]; then
  run_under='setpriv --bounding-set=-dac_override,-dac_read_search,-fowner'
  if ! $run_under true; then
    echo "root can't give up its power to ignore modes here" > "$SKIP_FILE"
    exit 0
  fi
fi

expect_mode() {
  test -n "$(find "$1" -prune -perm "$2")" || { echo "expected mode $2: $(ls -ld "$1")"; exit 1; }
}

# Lists app, which is in use, and the given stale artifact.
list() {
  cat > cache/manifest.json <<END
{"artifacts": [
  {"name": "app", "size": 5, "last_used": "$(date -u +%FT%TZ)", "inputs": []},
  {"name": "$1", "size": 0, "last_used": "2020-01-01T00:00:00Z", "inputs": []}
]}
END
}

mkdir -p cache/app/lib cache/go/pkg
printf 12345 > cache/app/data
printf 123 > cache/go/a
ln cache/app/data cache/go/pkg/b
ln -s ../app/lib cache/go/lib
chmod 444 cache/app/data
chmod 555 cache/app/lib cache/go/pkg cache/go
list go

sweep 1 true cache
expect_output ''
expect_mode cache/go 555
expect_mode cache/go/pkg 555

sweep 0 'sh accepts.sh' cache
expect_output 'Deleted 1 artifact and freed 18 bytes.'
test ! -e cache/go
expect_mode cache/app/data 444
expect_mode cache/app/lib 555

# An empty folder in a read-only one can't be pruned, which is no error.
mkdir -p cache/obj/3f/aa
touch cache/obj/3f/aa/a.o
chmod 555 cache/obj
list obj/3f/aa/a.o
sweep 0 'sh accepts.sh' cache --prune
expect_output 'Deleted 1 artifact and freed 0 bytes. Empty folders removed: 1.'
test ! -s err
test -d cache/obj/3f
expect_mode cache/obj 555

# A read-only folder above an artifact stops the run, before anything in the artifact changes.
mkdir -p cache/tools/go/bin
printf 12345 > cache/tools/go/bin/go
printf 123 > cache/tools/go/VERSION
chmod 555 cache/tools/go/bin cache/tools/go cache/tools
list tools/go
sweep 3 'sh accepts.sh' cache
expect_output 'Deleted 0 artifacts and freed 0 bytes.'
test "$(cat err)" = 'sweep: the cleanup is incomplete: "cache/tools/go": access is denied'
test "$(cat cache/tools/go/bin/go cache/tools/go/VERSION)" = 12345123
for folder in tools tools/go tools/go/bin; do expect_mode "cache/$folder" 555; done

chmod 755 cache/tools
sweep 0 'sh accepts.sh' cache
expect_output 'Deleted 1 artifact and freed 8 bytes.'

# Someone else's folder inside it stops the run too, though too late. Only root can set that up.
mkdir -p cache/go/pkg
touch cache/go/a cache/go/pkg/b
if [ "$(id -u)" = 0 ] && chown 12345 cache/go/pkg; then
  list go
  for mode in 555 755; do
    chmod $mode cache/go/pkg
    sweep 3 'sh accepts.sh' cache
    expect_output 'Deleted 0 artifacts and freed 0 bytes.'
    grep -q ', and go may be partly removed$' err
    expect_mode cache/go/pkg $mode
  done
fi

# In someone else's sticky folder, their artifact can be emptied but can't be removed.
mkdir -p cache/shared/go
touch cache/shared/go/a
chmod 1777 cache/shared
chmod 777 cache/shared/go
if [ "$(id -u)" = 0 ] && chown 12345 cache/shared cache/shared/go; then
  list shared/go
  sweep 3 'sh accepts.sh' cache
  expect_output 'Deleted 0 artifacts and freed 0 bytes.'
  test -e cache/shared/go/a
fi
