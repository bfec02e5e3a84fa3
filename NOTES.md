# Notes

## Open questions
- **Should a relative CACHE count for absolute links?** No absolute target begins with `cache`, so
  after `sweep cache` only the real path counts. If `~/cache` is a link to another disk, a kept link
  to /home/me/cache/gcc then protects nothing. The alternative is to prefix the working folder.

## Rules that must always hold
1. Nothing that I keep loses an input, whether it needs that input directly or through others.
2. No file is removed until I've saved a plan that passes the checks, and then only what that plan
   marks `delete`.
3. A line that I didn't touch keeps the decision that it had when the plan was last shown.
4. Annotations never change what my plan means, and never pile up.
5. A plan with a line that names an unknown artifact is refused.
6. The space that's reported as freed is the sum of the sizes of the artifacts that were deleted.
7. A link in an artifact that I keep, whose route stays within the cache, leads to the same place
   after a cleanup as before.
8. Nothing that I keep has its permissions changed, and nothing at all does before a plan is
   accepted.

## Other rules
The manifest
- All four fields of an entry are required. Other fields are ignored, and survive a cleanup.
- It's refused if a name isn't a plain relative path, leads through a link, is listed twice, is the
  manifest itself or is inside another artifact, even by another spelling, as on a disk that ignores
  case. Hard links to one file are separate artifacts, but those that share a folder have to be
  spelled as the disk lists them.
- It's refused if an input isn't listed, since that may be another spelling of an artifact that
  would then look unneeded. So it can't name source files, or a file inside an artifact, as inputs.
- Inputs may form a cycle.
- A cache whose artifacts add up to more than 2^56 bytes is refused.
- Files that it doesn't list are left alone, unless they're inside a folder that's an artifact.
- When the manifest and the disk disagree on a size, the disk's counts, and the plan shows both.
- An artifact's size is the length of its files. A link counts as itself, and nothing is measured
  or removed through one. Sparse files and hard links count in full, so the disk may gain less than
  is reported.

Links
- Each scan reads them anew, and they're never written to the manifest.
- Following also stops, with no error, at a file that's used as a folder, at a name in a folder that
  I may not enter, and after 40 links, which Linux takes for a loop. What was passed through until
  then is still needed. A link on the route that can't be read fails the scan.
- A link to an artifact that's missing doesn't need it, and nor does one to another hard link of it.
  One that spells its name in another way, as on a disk that ignores case, does.
- An absolute target is compared with the cache's paths by whole names, ignoring `.` and extra `/`.
- A note names the link in the artifact that has the direct need, unless that artifact also records
  it as an input.

The plan
- The proposal deletes what has been unused for 30 days, or as many as `--days` says, unless
  something that it keeps needs it.
- Only a changed text is a save, since an editor that exits doesn't say whether it saved.
- Deletions are listed first, and the largest first. A last use in the future counts as recent.
- A name with a space, `#`, `"` or a control character is written as a JSON string, with its
  control characters escaped.
- A malformed line, or a second line for one artifact, reopens the plan with that line annotated.
- A cache with no artifacts opens no editor.
- If the editor exits with an error, nothing is deleted, and the message says where any saved edits
  are. Quitting a reopened plan without a change gives up, and discards them.

While the editor is open
- The cache is scanned again after each save, in whichever folder has its name by then. If that
  fails, the plan reopens and says why.
- An artifact that has been added is kept, along with what it needs.
- One that's marked `delete` and has been added, used or changed reopens the plan once, for
  confirmation. That includes one that's only marked after the plan has reopened. The next save
  that still marks it `delete` confirms that, whether or not the note was removed.
- A file has changed if its name, size, time or inode has. Contents aren't compared. An artifact
  hasn't changed just because its links now lead elsewhere.
- An artifact that the manifest has dropped counts as missing, and its line isn't refused. While
  it's kept, so are its inputs, what its links lead to, and any artifact that's inside it or around
  it, by name.

Deleting
- An artifact goes before its inputs and what it links to, except within a cycle, and the first
  failure stops the run. A folder that was only partly removed isn't counted as freed.
- An artifact goes whole even if it, or folders of mine inside it, are read-only. Just those folders
  are made writable, once its last checks have passed, and they stay so if its removal then fails.
- A read-only folder above an artifact, or someone else's inside it, stops the run with exit 3.
- A folder in an artifact that I can't list or enter fails the scan, since it can't be measured.
- An artifact that was already missing frees nothing, and is counted separately.
- The deleted entries leave the manifest once all have been removed, unless it has changed
  meanwhile. After a run that stopped early, the next plan shows them as missing.
- Runs take turns by an flock on the cache folder, which isn't held while the editor is open.
- A build needn't take that lock. If it writes the manifest during the scan that follows a save, the
  plan reopens. If it does so later, or changes an artifact that's next to go, the removals stop.
