# Reviews

## 2027-01-07, at ec78227
Two inputs take minutes where seconds would do. I found no panic, and no wrong answer or lost data
beyond the gaps that are listed for the owner below.

### What I tried
All of this ran the built program on a real disk.
- 3,599 random caches against a model of my own, with links, cycles, missing artifacts, edited plans,
  `--free`, `--days` and `--prune`. Verdicts, reports, counts, files and manifests all matched.
- Odd manifests, names, sizes and dates. Plans saved with a BOM, CR LF, Latin-1 or UTF-16, or emptied
  or removed. Vim on a terminal.
- Read-only folders, pipes, a cache reached by a link or from inside an artifact, one cache inside
  another, three runs at once, and Ctrl-C during the removals followed by a second run.
- 200,000 artifacts, as one cycle, regrouped during the edit, and with `--prune`.
- Not tried: a disk that ignores case, a full disk, or a mount inside the cache.

### Bugs
1. **Keeping an artifact that links to its many inputs takes minutes to refuse.**
   - Input: N stale files, `obj/XX/<32 hex digits>.o`, and a stale folder `app`, which has a link to
     each and also lists each in `inputs`, as a tree of runfiles would. In the proposal, change
     `delete app` to `keep app`, and save.
   - Right answer: the plan reopens with N notes, in about the time that it takes when `app` has the
     links and no `inputs`. The needs are the same.
   - What it did: the notes were right, but the time grows with the square of N. These times are
     for the whole run, quitting at the reopened plan.

     | N | Links alone | Links and `inputs` |
     |-|-|-|
     | 50,000 | 5 s | 15 s |
     | 100,000 | 12 s | 61 s |
     | 200,000 | 23 s | 344 s |

2. **An artifact with very deep folders takes minutes to scan and delete.** It needs paths well over
   4,096 bytes, as a runaway recursive copy or a test fixture can leave, so it's rare.
   - Input: one stale artifact `a`, which is 3,000 nested folders `a/a/a/…` with a 2-byte file at the
     bottom. Accept the proposal.
   - Right answer: it goes in a few seconds. `du` and `rm -rf` each take under 0.3 s on such a tree.
   - What it did: the report was right, but took 328 s. 2,000 levels take 2 s, and 2,200 take 52 s.
     1,000 nested `node_modules` take 41 s, and 14 s with `--print`.

### For the owner to decide
These look deliberate. I saw each one happen, and each could hurt a user.
1. **A kept link can lose its target,** with no warning and exit 0, in the ways that README.md gives:
   - `app -> ../cache/old` leaves the cache and comes back, and `old` is deleted.
   - `app` has an absolute target by way of a link to the cache, and CACHE names it another way.
   - `app/bin -> ../tools`, and the artifact `tools/cc` is deleted, so `app/bin/cc` is gone.
2. **A removal that fails can leave an artifact gutted, but still listed.** With `tools` read-only,
   deleting `tools/go` removes all that's in it, and then prints `Deleted 0 artifacts and freed 0
   bytes.` and exits 3. Nothing says that it's now empty, and a build may still trust its entry.
   Likewise, a stop partway through a cycle leaves one member without its input.
3. **A rewrite that keeps a file's size and time isn't noticed.** I overwrote a file in place during
   the edit and put its time back, as `cp -p` would. It was deleted with no confirmation.
4. **A build that doesn't take the lock can lose work,** with exit 0. A link that it made in a kept
   artifact during the removals lost its target. A manifest that it wrote just before sweep replaced
   the file was overwritten, so its new artifact and input went unrecorded. That window is tiny, and I
   delayed the rename to hit it.
5. **Hard links can meet a goal while freeing nothing.** With `a` and `b` one 1,000-byte file,
   `--free 1kb` deletes `a` alone, and reports 1,000 bytes freed.
6. **"Already missing" can count files that are still there.** If the manifest drops an artifact
   during the edit, its `delete` line is counted so, and its files stay where no later run finds them.
7. **Saving a reopened plan unchanged, as with `:wq`, discards all the edits.** No copy is kept.
8. **One odd artifact stops every cleanup,** with exit 2. A folder that can't be listed does, even in
   an artifact that would be kept. So does an artifact named `Manifest.json`, which is said to be
   "the manifest itself" even on a disk where it's another file.

## 2027-01-07, second review, at 44be717
The code is as it was for the review above, so its findings stand. I found two more cases of minutes
where seconds would do. I found no panic, and no wrong answer or lost data beyond the gaps below.

### What I tried
All of this ran the built program on a real disk.
- The lock: builds that queue for it, before the proposal and after a save.
- The editor: a plan that's cut short, doubled, sorted, removed or unreadable. Signals during the
  edit. A TMPDIR that's missing, oddly named or inside the cache.
- A full disk, by injected errors, when the plan is written or saved and when the manifest is updated.
- The manifest's owner, mode and extended attributes after a cleanup. Escaped keys, deep nesting, and
  a manifest that's cut short, doubled, read-only or a link.
- About 28,000 names that start or end with an unusual character, extreme file times, odd names for
  CACHE, a cache in /dev/shm, folders that can't be listed or entered, and a limit of 64 open files.
- 200 scans while a build made and removed files in an artifact.
- 2 million inputs, an artifact of 450,000 files in read-only folders, plans with 100,000 faulty
  lines, 100,000 artifacts changed or dropped during the edit, and many hard links.
- Still not tried: a disk that ignores case, or a mount inside the cache.

### Bugs
1. **Sweep doesn't get its turn while builds queue for the lock.**
   - Input: a cache of two small artifacts, and two build workers that take the lock as README.md
     advises. Each runs `while :; do flock cache sleep 5; done`. Run `sweep cache`.
   - Right answer: the plan opens after a build or two. README.md says that under the lock they
     "take turns", and `flock cache true` got its turn in 9 s beside the same workers.
   - What it did: in five runs of five, no plan had opened when I stopped it after 7 minutes, in
     which over 80 builds had their turns. With 1 s builds, `--print` took 76 s, against 2 s for
     `flock`. If the workers start during the edit, it waits after the save: nothing had been deleted
     3 minutes later. Its one message says to "end the run that has it".

2. **Links to files that share an inode with many artifacts make each scan slow.** It needs a cache
   whose identical files have been merged into hard links, so it's rare.
   - Input: N stale artifacts `obj/<i>/stamp`, a recent folder `pkgs` with N files
     `p<i>/__init__.py`, and a recent folder `env` with a symbolic link to each of those. All 2N files
     are empty, and are hard links of one file. Accept the proposal.
   - Right answer: about the time that it takes when they're separate files, which is 4 s for
     N = 30,000. The needs and the deletions are the same.
   - What it did: the report was right, but it took 2 s for 5,000, 12 s for 10,000, 38 s for 20,000
     and 95 s for 30,000.

### For the owner to decide
These follow from rules in README.md or NOTES.md. I saw each one happen, and each could hurt a user.
1. **A plan that's cut short is carried out,** with exit 0. With the disk filling as Vim wrote it, `:w`
   failed, and I gave up with `:q!`. Sweep deleted the 116 artifacts, of 3,000, whose lines had been
   written. A cut can also change a name: I cut a plan within `delete python3.11`, and it deleted
   `python3`, which was recent and whose `keep` line was lost.
2. **A full disk can stop the cleanup that would free it.** If the plan can't be written in TMPDIR,
   it exits 1. README.md doesn't mention TMPDIR, which is the way around that.
3. **A kept link to an unlisted folder of links protects nothing.** With `app/bin -> ../bin` and the
   unlisted `bin/cc -> ../old`, the proposal deletes `old`, and `app/bin/cc` dangles.
4. **A chain of links breaks at an artifact that the manifest drops during the edit.** All three of
   `app`, `sdk` and `lib` are proposed, with `app/sdk -> ../sdk` and `sdk/lib -> ../lib`. I keep `app`,
   which would be refused. But if the manifest has dropped `sdk` by then, `lib` is deleted with no
   note, while `sdk` stays on the disk and `app/sdk/lib` dangles.
