# Notes

## Open questions
- **Which size counts when the manifest and the disk disagree?** The disk's, so that the space that's
  reported is never more than the files that really went. The plan shows both.
- **What counts as saving?** An editor that exits doesn't say whether it saved, so only a changed
  text counts. To accept the proposal as it stands, the user deletes its first line.
- **What about an input that the manifest doesn't list?** The manifest is refused, since the input
  may be another spelling of an artifact that would then look unneeded. So a manifest can't name
  source files from outside the cache as inputs.
- **What should be proposed?** The spec doesn't say. It's whatever has been unused for 30 days and
  isn't needed by something used since.

## Rules that must always hold
1. Nothing that I keep loses an input, whether it needs that input directly or through others.
2. No file is removed until I've saved a plan that passes the checks, and then only what that plan
   marks `delete`.
3. A line that I didn't touch keeps the decision that it had when the plan was last shown.
4. Annotations never change what my plan means, and never pile up.
5. A plan with a line that names an unknown artifact is refused.
6. The space that's reported as freed is the sum of the sizes of the artifacts that were deleted.
