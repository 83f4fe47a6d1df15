# Notes

## Open questions about the spec
- **What does an export look like?** The spec names no format. Each edition of a screen is one JSON file, as README.md describes.
- **How is "mirrored twice" told from "failed to mirror"?** Both look like the original. An export says which boxes have a horizontal flip, and a mistake counts as "mirrored twice" only where a flip was added or removed.
- **Where should a box sit once a label's width has changed?** An export doesn't say what each box is attached to. So any place that the original's spacing supports is accepted, as README.md lists. A row that wraps at a different box in the translation isn't allowed for, and the boxes that moved are reported.
- **Are the distances rounded, or their difference?** Each distance is, so 10.4 and 10.6 differ, and 9.6 and 10.4 don't.

## Rules that must always hold
1. A correctly mirrored screen is never flagged, even if its translated labels have other widths.
2. A wrong order, swapped padding or a misdirected arrow never passes.
3. Distances from the leading edge are compared in whole pixels. Where no width has changed, a box that's one pixel off never passes.
4. A misplaced container is blamed once, and children that are correctly placed within it stay unflagged.
5. A group that's marked to keep its direction keeps it inside, and still moves as a whole with its mirrored parent.
6. An export that can't be read in full never passes.
