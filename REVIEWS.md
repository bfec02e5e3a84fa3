# Reviews

## 2027-01-07, at ec78227
Two inputs take minutes where seconds would do. I found no panic, and no wrong answer or lost data
beyond the gaps that are listed for the owner below.

### What I tried
All of this ran the built program on a real disk.
- 3,599 random caches against a model of my own, with links, cycles, missing artifacts, edited plans,
  `--free`, `--days` and `--prune`. Verdicts, reports, counts, files and manifests all matched.
- Odd manifests, names, sizes and dates. Plans saved with a BOM, CR LF, Latin-1 or UTF-16, or emptied
  or removed. Vim on a terminal.
- Read-only folders, pipes, a cache reached by a link or from inside an artifact, one cache inside
  another, three runs at once, and Ctrl-C during the removals followed by a second run.
- 200,000 artifacts, as one cycle, regrouped during the edit, and with `--prune`.
- Not tried: a disk that ignores case, a full disk, or a mount inside the cache.

### Bugs
1. **Keeping an artifact that links to its many inputs takes minutes to refuse.**
   - Input: N stale files, `obj/XX/<32 hex digits>.o`, and a stale folder `app`, which has a link to
     each and also lists each in `inputs`, as a tree of runfiles would. In the proposal, change
     `delete app` to `keep app`, and save.
   - Right answer: the plan reopens with N notes, in about the time that it takes when `app` has the
     links and no `inputs`. The needs are the same.
   - What it did: the notes were right, but the time grows with the square of N. These times are
     for the whole run, quitting at the reopened plan.

     | N | Links alone | Links and `inputs` |
     |-|-|-|
     | 50,000 | 5 s | 15 s |
     | 100,000 | 12 s | 61 s |
     | 200,000 | 23 s | 344 s |

2. **An artifact with very deep folders takes minutes to scan and delete.** It needs paths well over
   4,096 bytes, as a runaway recursive copy or a test fixture can leave, so it's rare.
   - Input: one stale artifact `a`, which is 3,000 nested folders `a/a/a/…` with a 2-byte file at the
     bottom. Accept the proposal.
   - Right answer: it goes in a few seconds. `du` and `rm -rf` each take under 0.3 s on such a tree.
   - What it did: the report was right, but took 328 s. 2,000 levels take 2 s, and 2,200 take 52 s.
     1,000 nested `node_modules` take 41 s, and 14 s with `--print`.

### For the owner to decide
These look deliberate. I saw each one happen, and each could hurt a user.
1. **A kept link can lose its target,** with no warning and exit 0, in the ways that README.md gives:
   - `app -> ../cache/old` leaves the cache and comes back, and `old` is deleted.
   - `app` has an absolute target by way of a link to the cache, and CACHE names it another way.
   - `app/bin -> ../tools`, and the artifact `tools/cc` is deleted, so `app/bin/cc` is gone.
2. **A removal that fails can leave an artifact gutted, but still listed.** With `tools` read-only,
   deleting `tools/go` removes all that's in it, and then prints `Deleted 0 artifacts and freed 0
   bytes.` and exits 3. Nothing says that it's now empty, and a build may still trust its entry.
   Likewise, a stop partway through a cycle leaves one member without its input.
3. **A rewrite that keeps a file's size and time isn't noticed.** I overwrote a file in place during
   the edit and put its time back, as `cp -p` would. It was deleted with no confirmation.
4. **A build that doesn't take the lock can lose work,** with exit 0. A link that it made in a kept
   artifact during the removals lost its target. A manifest that it wrote just before sweep replaced
   the file was overwritten, so its new artifact and input went unrecorded. That window is tiny, and I
   delayed the rename to hit it.
5. **Hard links can meet a goal while freeing nothing.** With `a` and `b` one 1,000-byte file,
   `--free 1kb` deletes `a` alone, and reports 1,000 bytes freed.
6. **"Already missing" can count files that are still there.** If the manifest drops an artifact
   during the edit, its `delete` line is counted so, and its files stay where no later run finds them.
7. **Saving a reopened plan unchanged, as with `:wq`, discards all the edits.** No copy is kept.
8. **One odd artifact stops every cleanup,** with exit 2. A folder that can't be listed does, even in
   an artifact that would be kept. So does an artifact named `Manifest.json`, which is said to be
   "the manifest itself" even on a disk where it's another file.
