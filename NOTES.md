# Notes

## Rules that must always hold
1. A correctly mirrored screen is never flagged, even if its translated labels have other widths and have moved its boxes in the ways that README.md lists.
2. A wrong order in a row, swapped padding or a misdirected arrow never passes. Nor does a wrong order in a wrap, whatever boxes only one edition has.
3. A box that's less than a quarter of a pixel from an allowed place passes. Otherwise distances from the leading edge are compared in whole pixels. Where no width has changed, an exact mirror always passes and a box that's one pixel off never does, however many decimals the export has. A wrap that has lost or gained a box of its lines counts as having changed its widths, and so does a row with an optional box that only one edition has.
4. A misplaced container is blamed once, and children that are correctly placed within it stay unflagged.
5. A group that's marked to keep its direction keeps it inside, and still moves as a whole with its mirrored parent.
6. An export that can't be read in full never passes.
7. One stray flip, one missing or extra box, or one container that wasn't mirrored is blamed where it begins, by the rules below.
8. A screen that has a mistake always has at least one box blamed.
9. An anchored or wrapped box is never called misplaced at its place, and never passes anywhere else, whatever the list of places would allow.
10. `anchor` and `wrap` change nothing in the report on an original that has neither.
11. An optional box is never reported as missing or extra, and any other box that only one edition has in its parent still is.
12. `optional` changes nothing in the report on a box that both editions have, or on the screen itself.

## Other rules
- A mistake counts as "mirrored twice" only where a flip was added or removed, at that box or around it. Otherwise a box that looks like the original has "failed to mirror".
- Text is never backwards on purpose. The edition's is reported even if the original's is backwards too, or it's marked.
- A new overlap is reported only where README.md says so. Outside a wrap, a column's order is never a "wrong order", and two boxes of a row that have changed order pass if the edition has them on different lines, and both are at listed places.
- Any box may change its width, and nothing vertical is compared but the order of a wrap's lines. `y` and `height` otherwise only decide which siblings share a row, which they do if the shorter one's middle is between the other's top and bottom, or if their middles are level.
- A box's row goes from neighbor to nearest neighbor in the original. A box that covers another isn't its neighbor, but a hairline or an empty box at its edge is. Of several lines that are equally near a tall box, it goes through the one that ends last, then the one that grows most, and then the one whose id sorts last.
- A tall box follows only the line that was longest in the original. If another line becomes the longest, the box is reported when that line pushes it, and passes when it's left under that line.
- A line with no height isn't in the row of a box whose top or bottom edge it lies on, and two boxes with no width at one point have no order. Either can be reported when a label pushes it.
- A box that only one edition has in its parent is missing or extra, unless it's optional there. Either way its contents aren't checked, and its siblings are judged as if it weren't there, apart from what README.md says of rows and wraps. The two screens' own ids and places aren't compared.
- A "misplaced" that has no cause is a knock-on effect if the box shares a row with a missing sibling in the original, or with an extra one in the edition. A wrong order, a "misplaced" that has a cause and the box's other mistakes are still its own.
- An optional box that only one edition has is in a row if it's between two neighbors there that both editions have, or beyond the row's end. Its nearest sibling can be any that it's beside, but one that has been left under it or under one of those neighbors doesn't count. In a parent that wraps, only the rule for wraps applies.
- A row's widest gaps are the original's. If an optional box's own gap is one of several such gaps, it goes with the box, and the rest share the room.
- A box is left under a neighbor if that one, before or after it, is at a place that only an optional box gives, and overlaps it by a pixel more than the original's boxes do there. That goes for a neighbor that has closed up too. If the list has no place that's clear of it, the box should just touch it.
- An optional box is no mistake, so nothing is a knock-on effect of it. A box whose anchor names one that the edition lacks has the list's places, and only the other siblings that it names can excuse it.
- Each distance is rounded, and not their difference, so 10.3 and 10.6 differ, and 9.6 and 10.4 don't. A half pixel rounds up, and anything from 0.495 counts as a half. A box that centering or shared gaps put between two pixels may be at either.
- Numbers are read to six decimals, and `y` and `height` to three. A box that's over 0.999 px from a place is never at it. One that's within a thousandth of being whole pixels off is reported as that many off, however the two round.
- The quarter of a pixel is only for places. Padding, and the gap that makes a knock-on effect, are compared in whole pixels. Two boxes that are at their original distances haven't changed order, however those round.
- A width that differs by a thousandth of a pixel or more is a changed width. A centered box, or a row that fills its parent, can then pass when it's a pixel off.
- Gaps that differ by at most a pixel count as equal. If a row has as much free room as before, its equal gaps and its margins have to stay as they were.
- A parent is blamed for its children's direction if at least two are on the wrong side and none is clearly on the right one. One is enough if the parent's padding is wrong and would be right in the other direction, in a marked group too. A child that's laid out wholly the wrong way inside it is a knock-on effect, but an arrow is still its own mistake.
- Of two boxes in the wrong order, the one that's out of place is blamed. If both are, it's the one that passed more siblings, and then the one that should come first. If they flow in a wrap, and either edition has them on different lines, the siblings passed count first, and being out of place second.
- After a wrong order between a wrap's lines, a later box that has flowed to where the edition's lines put it is a knock-on effect, even if no width has changed. If the other neighbors on those lines are all in order, that's clearly the right direction, unless the wrap's padding runs the wrong way.
- A box with no anchor that keeps its gap from a misplaced neighbor before it is a knock-on effect, whether or not that gap has changed by an optional box's room. In a wrap, that's the wrap's `gap`, from the box that should be before it on its line.
- An anchored box's "misplaced" is a knock-on effect if a sibling that it names is out of place or missing, even if it has a cause, or that sibling is a knock-on effect too. A wrong order is still its own.
- Where boxes would only excuse each other, the one with no anchor that's leftmost in the original is blamed. A box that they excuse, and that excuses none of them, stays a knock-on effect.
- A named sibling that's out of place is taken to be where its own "misplaced" says that it should be, with any fraction that rounding took from that place.
- An anchor with `center` as its `edge` or its `at` allows the pixel on each side of any place that has a fraction. Other anchors, and wraps, allow the nearest pixel.
- Boxes of a wrap's line that start at the same `x` in the original are ordered with any that has no width first, then from the top, and then by id.
- A wrap has lost a box of its lines if the edition lacks one that has no anchor, and has gained one if the edition has any that the original lacks. Optional boxes count. An extra box takes up no room on its line. Of optional ones that start together where the next box should, the first in the order above takes the room.
- An anchored box isn't in a wrap's lines, so its order with any sibling is judged as in a row.
- A box whose flip was added or removed is blamed if something that the flip affects should mirror but runs the wrong way, and nothing that should mirror clearly runs the right way. What should mirror is the places, padding and arrows outside marked groups. If none of those is wrong, it's blamed only if text or a marked group is, and nothing at all that it affects is clearly right.
- All that runs the wrong way inside a blamed flip is a knock-on effect. Of two nested flips the inner one is blamed, unless the outer one has reversed something else too. So if a stray flip surrounds several others, and reverses nothing else, each of those is blamed.
- In a marked group, a box that doesn't point left or right, and has no children in either edition, is taken to be a picture, and has to face as it does in the original. An optional child that only one edition has doesn't count. Nothing inside a marked group can opt back in to mirroring.
- Ids are printed as they are, slashes included, so two boxes can have the same path in a report.
- An export is refused if it has an unknown field, a negative size or padding, or a number beyond 100,000,000, though `top` and `bottom` aren't looked at. The JSON library also limits it to 1 GiB, and to about 5,000 nested boxes. If the widths and gaps of one row or line add up to trillions of pixels, the program may stop with exit code 101.
- An edition's `anchor` and `wrap` can hold any JSON. The screen's own `anchor` has no effect, and is refused if it has a `to`. A `to` may name a sibling twice.
