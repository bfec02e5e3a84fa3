# Notes

## Rules that must always hold
1. Nothing that I keep loses what it needs, directly or through others, even through an artifact
   that the manifest drops during the edit. So its inputs stay, and each of its links whose route is
   within the cache leads to the same place after a cleanup as before.
2. No file is removed and no permission is changed until I've saved a plan that passes the checks.
   Then only what that plan marks `delete` goes, and nothing that I keep has its permissions changed.
3. A line that I didn't touch keeps the decision that it had when the plan was last shown.
4. Annotations never change what my plan means, and never pile up.
5. A plan is never carried out if a line names an unknown artifact, or it stops partway through a
   line.
6. The space that's reported as freed is the sum of the sizes of the artifacts that were deleted.
7. A proposal for a goal frees at least that much, if any safe plan that spares the protected
   artifacts can. It deletes nothing that could be kept, along with all that it needs, and still
   meet the goal.
8. No plan that falls short of my goal is carried out before I've been shown that it does.
9. A folder above an artifact is only removed with `--prune`, and only if it's empty and above one
   that the plan deletes. Pruning never takes a file, even one that a build put there a moment before.
10. An artifact in a folder that I may not write is left whole, modes included.

## Other rules
The manifest
- All four fields of an entry are required. Other fields are ignored, and survive a cleanup.
- It's refused if a name isn't a plain relative path, leads through a link, is listed twice, is the
  manifest itself or is inside another artifact, even by another spelling, as on a disk that ignores
  case. Hard links to one file are separate artifacts, but those that share a folder have to be
  spelled as the disk lists them.
- It's refused if an input isn't listed, since that may be another spelling of an artifact that
  would then look unneeded. So it can't name source files, or a file inside an artifact, as inputs.
- Inputs may form a cycle.
- A cache whose artifacts add up to more than 2^56 bytes is refused.
- Files that it doesn't list are left alone, unless they're inside a folder that's an artifact.
- When the manifest and the disk disagree on a size, the disk's counts, and the plan shows both.
- An artifact's size is the length of its files. A link counts as itself, and nothing is measured
  or removed through one. Sparse files and hard links count in full, so the disk may gain less than
  is reported.

Links
- Each scan reads them anew, and they're never written to the manifest.
- Following also stops, with no error, at a file that's used as a folder, at a name in a folder that
  I may not enter, and after 40 links, which Linux takes for a loop. What was passed through until
  then is still needed. A link on the route that can't be read fails the scan.
- A link to an artifact that's missing doesn't need it, and nor does one to another hard link of it.
  One that spells its name in another way, as on a disk that ignores case, does.
- An absolute target is compared with the cache's paths by whole names, ignoring `.` and extra `/`.
- A relative CACHE also counts with the working folder in front, both as it's written and with any
  `..` at its start resolved.
- A note names the link in the artifact that has the direct need, unless that artifact also records
  it as an input.

The plan
- Without a goal, the proposal deletes what has been unused for 30 days, or as many as `--days` says,
  unless something that it keeps needs it.
- Only a changed text is a save, since an editor that exits doesn't say whether it saved.
- A save that doesn't end with LF reopens with its usual notes, even if it ends in a comment, an
  annotation or a lone CR. Its heading says so, even if the scan failed. A warning or a figure that
  it shows counts as shown. One with nothing but a byte order mark counts as emptied.
- Deletions are listed first, and the largest first. A last use in the future counts as recent.
- A name with a space, `#`, `"` or a control character is written as a JSON string, with its
  control characters escaped.
- A malformed line, or a second line for one artifact, reopens the plan with that line annotated.
- A cache with no artifacts opens no editor, and exits 0 even with a goal. Only `--print` names that
  shortfall.
- If the editor exits with an error, nothing is deleted, and the message says where any saved edits
  are. Quitting a reopened plan without a change gives up, and discards them.
- `--print` prints the proposal from its "As proposed" line on, exits 0 even if it falls short, and
  changes nothing. Like any scan, it waits for the cache's lock.

A goal
- SIZE is digits, perhaps with a decimal point, and then perhaps B, kB, MB, GB or TB in any case, with
  no space. It has to come to a whole number of bytes above 0, and below 2^63.
- Age protects nothing unless `--days` is given too. Then all that it alone would keep is protected
  from the proposal, though I can still mark that `delete`.
- The unprotected artifacts are put in order. Next comes the one with the earliest last use, to the
  microsecond, among those that none still to be placed needs. Ties go to the largest, and then the
  first by name. A cycle counts as one, with its latest use, total size and first name.
- They're taken in that order until the goal is met, or none is left. Then, last first, each is
  spared if the goal is still met without it and nothing that it needs is still taken.
- Kept lines follow the deletions in that order, and by name within a cycle. Protected ones come
  last, largest first.
- A kept line says "but needed by" just if a kept artifact that was used later needs it, at any
  depth. It names the latest used of those, and then the first by name.
- A reopened plan's heading says what its `delete` lines would free by the latest scan, and any
  shortfall, unless that scan failed. An artifact counts by its first line, even one with a note.
- A plan that passes the checks but falls short reopens, unless the latest figure that I was shown
  was that shortfall or a larger one. Figures are rounded when shown, but compared to the byte.
- Sweep never makes up a shortfall by changing my marks.

While the editor is open
- The cache is scanned again after each save, in whichever folder has its name by then. If that
  fails, the plan reopens and says why.
- An artifact that has been added is kept, along with what it needs.
- One that's marked `delete` and has been added, used or changed reopens the plan once, for
  confirmation. That includes one that's only marked after the plan has reopened. The next save
  that still marks it `delete` confirms that, whether or not the note was removed.
- A file has changed if its name, size, time or inode has. Contents aren't compared. An artifact
  hasn't changed just because its links now lead elsewhere.
- An artifact that the manifest drops is still a known name, but it frees nothing and its files stay.
  It's kept unless it's marked `delete`, and even then if an artifact that's kept or needed links
  into it, as any link does from a part of it that's now listed. While it's kept, so are its inputs,
  what its links lead to, and any artifact that's inside it or around it, by name. Its `delete` line
  only gets a note if it's needed in another way, as another dropped artifact's input. That line
  counts as "Already missing" if the last scan found nothing at the name, or found that it leads
  through a link, and otherwise as "No longer listed", even if the run stops.

Deleting
- An artifact goes before its inputs and what it links to, except within a cycle, and the first
  failure stops the run. A folder that was only partly removed isn't counted as freed.
- An artifact goes whole even if it, or folders of mine inside it, are read-only. Just those folders
  are made writable, once its last checks have passed, and they stay so if its removal then fails.
- If the system won't let me remove an artifact's own name, as in a read-only folder or someone else's
  sticky one, the run stops at its turn with exit 3, and it's untouched.
- Any later failure in a folder, as at someone else's folder inside, also stops the run with exit 3.
  That message ends with `, and NAME may be partly removed`. A file, a link or an empty folder goes
  in one step, so its message never does.
- A folder in an artifact that I can't list or enter fails the scan, since it can't be measured.
- An artifact that was already missing frees nothing, and is counted separately.
- The deleted entries leave the manifest once all have been removed, unless it has changed
  meanwhile. After a run that stopped early, the next plan shows them as missing.
- Runs take turns by an flock on the cache folder, which isn't held while the editor is open.
- A wait for it has no limit. Each one that lasts 10 seconds says so once, on standard error.
- A build needn't take that lock. If it writes the manifest during the scan that follows a save, the
  plan reopens. If it does so later, or changes an artifact that's next to go, the removals stop.

Pruning
- `--prune` removes each folder that has nothing left in it and is above an artifact that the saved
  plan deletes, even one that was already missing. It works upwards, but spares the cache's own.
- A folder stays, uncounted, if a link in a kept artifact passes through it or ends at it, by any
  spelling, or ends at a missing name in it. Other links keep no folder.
- So does one that is a kept artifact or is inside one, by name. That can only be above a deleted
  artifact if the manifest is regrouped during the edit.
- Folders go last, after the manifest's update and under the same lock. If the run stops before
  then, none goes. One that can't be removed stays, with no message and no change to the exit code.
- The proposal's opening comments end with `# Empty folders to remove: N.`, even for 0. That supposes
  that I may remove them, and isn't updated when the plan reopens. A folder that can't be listed
  isn't counted, and nothing can be removed from it, but it goes if it turns out to be empty.
- If any went, the report's line ends with `Empty folders removed: N.` Both counts have commas.
- Folders add nothing to the bytes freed, and don't count towards a goal.
