# Notes

## Rules that must always hold
1. Nothing that I keep loses what it needs, directly or through others, even through an artifact
   that the manifest drops during the edit. So its inputs stay, and each of its links whose route is
   within the cache leads to the same place after a cleanup as before.
2. No file is removed and no permission is changed until I've saved a plan that passes the checks.
   Then only what that plan marks `delete` goes, and nothing that I keep has its permissions changed.
3. A line that I didn't touch keeps the decision that it had when the plan was last shown.
4. Annotations never change what my plan means, and never pile up.
5. A plan is never carried out if a line names an unknown artifact, or it stops partway through a
   line.
6. The space that's reported as freed is the sum of the sizes of the artifacts that were deleted.
7. A proposal for a goal frees at least that much, if any safe plan that spares the protected
   artifacts can. It deletes nothing that could be kept, along with all that it needs, and still
   meet the goal.
8. No plan that falls short of my goal is carried out before I've been shown that it does.
9. A folder above an artifact is only removed with `--prune`, and only if it's empty and above one
   that the plan deletes. Pruning never takes a file, even one that a build put there a moment before.
10. An artifact in a folder that I may not write is left whole, modes included.

## Other rules
These are the ones that neither SPEC.md nor README.md gives.

The manifest
- It's refused if a name isn't a plain relative path, leads through a link, is listed twice, or
  overlaps another artifact or the manifest by another spelling, as on a disk that ignores case. Hard
  links to one file are separate artifacts, but those that share a folder have to be spelled as the
  disk lists them.
- An artifact's size is the length of its files, and a link counts as itself. A cache whose artifacts
  add up to more than 2^56 bytes is refused.

Links
- Each scan reads them anew, and they're never written to the manifest.
- Following stops, with no error, at a file that's used as a folder, at a name in a folder that I may
  not enter, and after 40 links, which Linux takes for a loop. What was passed through until then is
  still needed. A link on the route that can't be read fails the scan.
- A link to an artifact that's missing doesn't need it, and nor does one to another hard link of it.
  One that spells its name in another way, as on a disk that ignores case, does.
- An absolute target is compared with the cache's paths by whole names, ignoring `.` and extra `/`. A
  relative CACHE counts both as it's written and with any `..` at its start resolved.
- A note names the link in the artifact that has the direct need, unless that artifact also records
  it as an input.

The plan
- Deletions are listed first, and the largest first. A last use in the future counts as recent.
- A name with a space, `#`, `"` or a control character is written as a JSON string, with its
  control characters escaped.
- A save that doesn't end with LF reopens with its usual notes, even if it ends in a comment, an
  annotation or a lone CR. Its heading says so, even if the scan failed. A warning or a figure that
  it shows counts as shown. One with nothing but a byte order mark counts as emptied.
- A cache with no artifacts opens no editor, and exits 0 even with a goal. Only `--print` names a
  shortfall there, and it exits 0 for any proposal that falls short.
- If the editor exits with an error, nothing is deleted, and the message says where any saved edits
  are.

A goal
- SIZE is digits, perhaps with a decimal point, and then perhaps a unit in any case, with no space.
  It has to come to a whole number of bytes above 0, and below 2^63.
- What `--days` protects from the proposal, I can still mark `delete`.
- The unprotected artifacts are put in order. Next comes the one with the earliest last use, to the
  microsecond, among those that none still to be placed needs. Ties go to the largest, and then the
  first by name. A cycle counts as one, with its latest use, total size and first name.
- They're taken in that order until the goal is met, or none is left. Then, last first, each is
  spared if the goal is still met without it and nothing that it needs is still taken.
- A cycle's kept lines are in order of name, and the protected ones are largest first.
- A kept line says "but needed by" just if a kept artifact that was used later needs it, at any
  depth. It names the latest used of those, and then the first by name.
- A reopened plan's heading says what its `delete` lines would free by the latest scan, and any
  shortfall, unless that scan failed. An artifact counts by its first line, even one with a note.
  Figures are rounded when they're shown, but compared to the byte.

While the editor is open
- The scan after a save is of whichever folder has the cache's name by then. If it fails, or a build
  writes the manifest during it, the plan reopens and says why.
- A change has to be confirmed even if its artifact is only marked `delete` after the plan has
  reopened. The next save that still marks it so confirms that, whether or not the note was removed.
  An artifact hasn't changed just because its links now lead elsewhere.
- An artifact that the manifest drops is still a known name, and frees nothing. Marked `delete`, it
  still counts as kept if a kept or needed artifact links into it, even from a part of it that the
  manifest now lists. Its line then gets no note, though it does if it's only needed as an input. While
  it's kept, so is any artifact that's inside it or around it, by name. The report counts its `delete`
  line as "No longer listed" even if the run stops, but as "Already missing" if its name now leads
  through a link.
- Each wait for the lock has its own message after 10 seconds, on standard error.

Deleting
- The first failure stops the run, and so does a change to the artifact that's next to go. The
  manifest is then left as it was, and the next plan shows what was removed as missing.
- Folders that were made writable stay so if the removal then fails.
- An artifact in someone else's sticky folder is left untouched, like one in a read-only folder.
- A file, a link or an empty folder goes in one step, so it's never said to be partly removed.
- An artifact that was already missing frees nothing, and is counted separately.

Pruning
- A folder above a deleted artifact goes even if that artifact was already missing.
- A folder stays, uncounted, if a kept link ends at a missing name in it, or spells it in another
  way. A link that's deleted or unlisted keeps no folder by itself.
- A folder that can't be removed doesn't change the exit code.
- The proposal has its count even if that's 0, and supposes that I may remove them all. A folder that
  can't be listed isn't counted, and nothing can be removed from it, but it goes if it turns out to
  be empty. The report only has a count if any went. Both counts have commas.
