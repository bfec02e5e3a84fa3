#!/bin/sh
# Runs the built program, $PROGRAM, on a real cache, with scripts for editors. It starts in an empty
# folder.
set -eu
. "$(dirname "$0")/helpers.sh"
mkdir drafts
export TMPDIR="$PWD/drafts"

mkdir -p cache/gcc/bin cache/clang/bin cache/obj outside
printf 12345 > cache/gcc/bin/cc
printf 1234567 > cache/clang/bin/cc
ln -s ../../outside cache/clang/link
printf 123 > 'cache/obj/a #1.o'
printf 1 > cache/app
touch cache/unlisted outside/precious
cat > cache/manifest.json <<END
{"artifacts": [
  {"name": "gcc", "size": 5, "last_used": "2020-01-01T00:00:00Z", "inputs": []},
  {"name": "clang", "size": 20, "last_used": "2020-01-01T00:00:00Z", "inputs": []},
  {"name": "obj/a #1.o", "size": 3, "last_used": "2020-01-01T00:00:00Z", "inputs": ["gcc"]},
  {"name": "app", "size": 1, "last_used": "$(date -u +%FT%TZ)", "inputs": ["obj/a #1.o"]}
]}
END
cp -R cache original

# None of these saves a plan, so none of them deletes anything.
sweep 1 '' cache
expect_text err 'neither VISUAL nor EDITOR names an editor'
sweep 1 true cache
expect_text err 'the plan was left unchanged'
sweep 1 false cache
expect_text err 'the editor exited with 1'
echo 'echo "delete app" > "$1"; exit 1' > aborts.sh
sweep 1 'sh aborts.sh' cache
expect_text err "left your edits in $TMPDIR"
rm drafts/*
sweep 2 true nowhere
sweep 2 true cache --days -1
diff -r original cache

# This user first tries to delete gcc, which app needs, and takes that back when it's annotated.
cat > reconsiders.sh <<'END'
cp "$1" shown
if grep -q '^#!' shown; then
  sed 's/^delete gcc/keep gcc/' shown > "$1"
else
  sed 's/^keep   gcc/delete gcc/' shown > "$1"
fi
END
sweep 0 'sh reconsiders.sh' cache
expect_text shown "#! ^ can't be deleted: \"obj/a #1.o\" is kept, and needs it"
expect_text out 'Deleted 1 artifact and freed 20 bytes.'
test ! -e cache/clang
test -e cache/gcc/bin/cc
test -e outside/precious

# With --days 0 everything is proposed, and removing the first line accepts that.
sweep 0 'sh accepts.sh' cache --days 0
expect_text out 'Deleted 3 artifacts and freed 9 bytes.'
test "$(find cache -type f | sort | tr '\n' ' ')" = 'cache/manifest.json cache/unlisted '

# Links keep their targets, by a relative path, by the cache's real path and as it was typed.
mkdir -p linked/venv/bin linked/python/bin
touch linked/python/bin/python linked/by-real linked/by-typed linked/unused
ln -s linked typed
ln -s ../../python/bin/python linked/venv/bin/python
ln -s "$(pwd -P)/linked/by-real" linked/venv/real
ln -s "$PWD/typed/by-typed" linked/venv/typed
ln -s ../../outside/precious linked/venv/outside
ln -s loop linked/venv/loop
cat > linked/manifest.json <<END
{"artifacts": [
  {"name": "venv", "size": 0, "last_used": "$(date -u +%FT%TZ)", "inputs": []},
  {"name": "python", "size": 0, "last_used": "2020-01-01T00:00:00Z", "inputs": []},
  {"name": "by-real", "size": 0, "last_used": "2020-01-01T00:00:00Z", "inputs": []},
  {"name": "by-typed", "size": 0, "last_used": "2020-01-01T00:00:00Z", "inputs": []},
  {"name": "unused", "size": 0, "last_used": "2020-01-01T00:00:00Z", "inputs": []}
]}
END
sweep 0 'sh accepts.sh' "$PWD/typed/"
expect_text out 'Deleted 1 artifact and freed 0 bytes.'
for link in bin/python real typed outside; do test -e "linked/venv/$link"; done

# They do by way of a link in the working folder too, when that's the relative CACHE.
mkdir -p work elsewhere/venv
touch elsewhere/py elsewhere/unused
ln -s ../elsewhere work/cache
ln -s "$(pwd -P)/work/cache/py" elsewhere/venv/python
cat > elsewhere/manifest.json <<END
{"artifacts": [
  {"name": "venv", "size": 0, "last_used": "$(date -u +%FT%TZ)", "inputs": []},
  {"name": "py", "size": 0, "last_used": "2020-01-01T00:00:00Z", "inputs": []},
  {"name": "unused", "size": 0, "last_used": "2020-01-01T00:00:00Z", "inputs": []}
]}
END
(cd work && sweep 0 'sh ../accepts.sh' cache)
expect_text work/out 'Deleted 1 artifact and freed 0 bytes.'
test -e elsewhere/venv/python

# A report that can't be written isn't passed off as a success.
if [ -w /dev/full ]; then
  cp -R original unreported
  code=0
  EDITOR='sh accepts.sh' "$PROGRAM" unreported > /dev/full 2> err || code=$?
  test "$code" = 101
  test ! -e unreported/clang
fi

# A build that's run under flock, as README.md shows, is waited for.
if command -v flock > /dev/null; then
  cp -R original busy
  mv busy/manifest.json unwritten
  flock busy sh -c 'touch started; sleep 1; mv unwritten busy/manifest.json' &
  until [ -e started ]; do sleep 0.1; done
  sweep 0 'sh accepts.sh' busy
  expect_text out 'Deleted 1 artifact and freed 20 bytes.'
  wait
fi

# An empty cache needs no plan.
sweep 0 false cache
expect_text out 'Deleted 0 artifacts and freed 0 bytes.'
test -z "$(ls -A drafts)"
