# Notes

## Rules that must always hold
1. A correctly mirrored screen is never flagged, even if its translated labels have other widths and have moved its boxes in the ways that README.md lists.
2. A wrong order in a row, swapped padding or a misdirected arrow never passes. Nor does a wrong order in a wrap, whatever boxes only one edition has.
3. A box that's less than a quarter of a pixel from an allowed place passes. Where no width has changed, as README.md counts that, an exact mirror always passes and a box that's one pixel off never does, however many decimals the export has.
4. A misplaced container is blamed once, and children that are correctly placed within it stay unflagged.
5. A group that's marked to keep its direction keeps it inside, and still moves as a whole with its mirrored parent.
6. An export that can't be read in full never passes.
7. One stray flip, one missing or extra box, or one container that wasn't mirrored is blamed where it begins, by the rules below.
8. A screen that has a mistake always has at least one box blamed.
9. An anchored or wrapped box is never called misplaced at its place, and never passes anywhere else, whatever the list of places would allow.
10. An optional box is never reported as missing or extra, and any other box that only one edition has in its parent always is.

## Other rules

### Exports
- A padding's `top` and `bottom`, and an edition's `anchor` and `wrap`, can hold any JSON. The screen's own `anchor` has no effect, and is refused if it has a `to`. A `to` may name a sibling twice.
- The two screens' own ids and places aren't compared. Ids are printed as they are, slashes included, so two boxes can have the same path in a report.

### Rounding
- Numbers are read to six decimals, and `y` and `height` to three. Less than a thousandth of a pixel is taken for noise. So a width that differs by less hasn't changed, a box that's over 0.999 px from a place is never at it, and one that's that near to being whole pixels off is reported as that many off. Once a width has changed, however little, a centered box or a row that fills its parent can pass when it's a pixel off.
- Each distance is rounded, and not their difference, so 9.6 and 10.4 are the same. A half pixel rounds up, and anything from 0.495 counts as a half. The quarter of a pixel is only for places: padding, and the gap that makes a knock-on effect, are compared in whole pixels. Two boxes that are at their original distances haven't changed order, however those round.
- A box that centering or shared gaps put between two pixels may be at either. An anchor with `center` as its `edge` or its `at` does the same for any place that has a fraction. Other anchors, and wraps, allow the nearest pixel.
- Gaps that differ by at most a pixel count as equal. If a row has as much free room as before, its equal gaps and its margins have to stay as they were.

### Rows and lines
- Any box may change its width. Two siblings share a row if the shorter one's middle is between the other's top and bottom, or if their middles are level. Outside a wrap, two boxes of a row that have changed order pass if the edition has them on different lines, and both are at listed places.
- A box's row goes from neighbor to nearest neighbor in the original. A box that covers another isn't its neighbor, but a hairline or an empty box at its edge is. Of several lines that are equally near a tall box, it goes through the one that ends last, then the one that grows most, and then the one whose id sorts last.
- Boxes of a wrap's line that start at the same `x` in the original are ordered with any that has no width first, then from the top, and then by id. An anchored box isn't in the lines, so its order with any sibling is judged as in a row.
- A named sibling that's out of place is taken to be where its own "misplaced" says that it should be, with any fraction that rounding took from that place.

### Boxes that only one edition has
- Such a box's siblings are judged as if it weren't there, apart from what README.md and these notes say of rows and wraps.
- An optional one is in a row if it's between two neighbors there that both editions have, or beyond the row's end, and its parent doesn't wrap. Its nearest sibling can be any that it's beside, but one that has been left under it or under one of those neighbors doesn't count. A row's widest gaps are the original's. If its own gap is one of several such gaps, that goes with it, and the rest share the room.
- A box is left under a neighbor if that one, before or after it, is at a place that only an optional box gives, and overlaps it by a pixel more than the original's boxes do there. That goes for a neighbor that has closed up too. If the list has no place that's clear of it, the box should just touch it.
- A wrap has lost a box of its lines if the edition lacks one that has no anchor, and has gained one if the edition has any that the original lacks. Optional boxes count. An extra box takes up no room on its line. Of optional ones that start together where the next box should, the first in a line's order takes the room.

### Blame
- A mistake counts as "mirrored twice" only where a flip was added or removed, at that box or around it. Otherwise a box that looks like the original has "failed to mirror".
- Text is never backwards on purpose. The edition's is reported even if the original's is backwards too, or it's marked.
- In a marked group, a box that doesn't point left or right, and has no children in either edition, is taken to be a picture, and has to face as it does in the original. An optional child that only one edition has doesn't count. Nothing inside a marked group can opt back in to mirroring.
- A parent is blamed for its children's direction if at least two are on the wrong side and none is clearly on the right one. One is enough if the parent's padding is wrong and would be right in the other direction, in a marked group too. After a wrong order between a wrap's lines, the direction is clearly right if the other neighbors on those lines are all in order, unless the wrap's padding runs the wrong way.
- Of two boxes in the wrong order, the one that's out of place is blamed. If both are, it's the one that passed more siblings, and then the one that should come first. If they flow in a wrap, and either edition has them on different lines, the siblings passed count first, so a box can be blamed though it kept its distance.
- A box whose flip was added or removed is blamed if something that the flip affects should mirror but runs the wrong way, and nothing that should mirror clearly runs the right way. What should mirror is the places, padding and arrows outside marked groups. If none of those is wrong, it's blamed only if text or a marked group is, and nothing at all that it affects is clearly right.
- Of two nested flips the inner one is blamed, unless the outer one has reversed something else too. So if a stray flip surrounds several others, and reverses nothing else, each of those is blamed.

### Knock-on effects
- All that runs the wrong way inside a blamed flip is a knock-on effect. So is a child that's laid out wholly the wrong way inside a parent that's blamed for its direction, though an arrow there is still its own mistake.
- A box's "misplaced" is also a knock-on effect in these cases, which never excuse a wrong order or its other mistakes. An optional box is no mistake, so it excuses nothing.
  - It has no cause, and the box shares a row with a missing sibling in the original, or with an extra one in the edition.
  - The box has no anchor, and keeps its gap from a misplaced neighbor before it, whether or not that gap has changed by an optional box's room. In a wrap, that's the wrap's `gap`, from the box that should be before it on its line.
  - Its anchor names a sibling that's out of place or missing. That holds even if it has a cause, or that sibling is a knock-on effect too.
  - The box comes after a wrong order between a wrap's lines, and has flowed to where the edition's lines put it, even if no width has changed.
- Where boxes would only excuse each other, the one with no anchor that's leftmost in the original is blamed. A box that they excuse, and that excuses none of them, stays a knock-on effect.
