# mirrorcheck

Checks that a screen's right-to-left edition mirrors its left-to-right one. It finds boxes that failed to mirror, were mirrored twice, or were flipped when they should have kept their direction, and reports each mistake at the box where it begins.

    stet build
    tmp/main examples/contact.en.json examples/contact.ar-mistakes.json

```text
contact/header/back
  misdirected arrow: points left, should point right (mirrored twice)
contact/name
  swapped padding: 24 px left and 8 right, should be 8 px left and 24 right (failed to mirror)
contact/phone
  wrong order: its children start from the right, should start from the left (flipped, but should keep its direction)
contact/actions
  misplaced: 176 px from its parent's right edge, should be 16 (failed to mirror)

4 boxes at fault, with 4 knock-on effects that --all would list.
```

With examples/contact.ar.json in second place, it prints `No mistakes found.` A knock-on effect is one that follows from another box's mistake, such as a child that its parent's padding has moved. The exit code is 0 for no mistakes, 1 for some, and 2 if the screen couldn't be checked.

A missing or extra box is taken to have moved the rest of its row. So a small slip in such a row is blamed only once both editions have the same boxes.

## The exports
Each file is one JSON box, the screen, with the others nested in it. Numbers are pixels, and may have fractions.

| Field | Needed | Meaning |
|-|-|-|
| `id` | yes | Pairs the box with its other edition. Siblings need different ids, and can be listed in any order. |
| `x`, `y` | yes | Its top left corner, from its parent's top left corner, in both editions. |
| `width`, `height` | yes | Its size, including padding. |
| `children` | | A list of boxes. |
| `padding` | | Such as `{"left": 24, "right": 8}`. `top` and `bottom` are allowed and ignored. |
| `arrow` | | Where it points: `left`, `right`, `up` or `down`. |
| `text` | | Its label. A box that has one must never be drawn backwards. |
| `keep_direction` | | `true` marks an exception, such as a phone number or a logo. Everything inside it stays as in the original, and the box itself still moves with its parent. A mark in either edition counts. |
| `flipped` | | `true` if the box has a horizontal flip, which reflects everything inside it. Give its padding, its arrow and its children as they are before the flip. |

## Where a box should sit
The leading edge is the right one, or the left one inside a marked group. If no width has changed, a box has to be as far from its parent's leading edge as in the original, to the nearest pixel. Where translation has changed widths, any of these is accepted:

- It keeps that distance, if there's room for the boxes before it in its row.
- It moves by as much as the boxes before it have grown or shrunk. They're counted from the start of the row, or from any box that has room to keep its distance.
- It moves with the trailing edge, if it comes after its row's widest gap, or if no gap in the row is over 24 px.
- Its row's widest gaps were equal, and still are.
- It was centered, by itself or with its row, and still is. A row isn't centered but spread out if a gap between its boxes is over 24 px, and is also more than the row's distance from the leading edge.

Any other place is a mistake. So is either of the first two, if the box before it has also stayed or moved in one of those ways, and now covers at least a pixel more of it. A row has a gap at each end too. Those gaps, centering and the trailing edge are all measured inside the parent's padding.

An export doesn't say what each box is attached to, so a correct layout that's outside this list is reported. Examples are a row that wraps at a different box in the translation, tabs with half a gap at each end, and a row whose flexible gap is narrower than a fixed gap of over 24 px. And a label that filled its row, with the same gap of up to 24 px at each end, can pass at either edge once it's shorter.

Each box is only compared with the list and with the one box before it, so other overlaps can pass. A label that keeps to the trailing edge may grow over its neighbor, and a label may run off the screen. Nothing vertical is compared, including the order of a column.

## What's proved and what's tested
Proved, for every two screens that have been read, with their flips and marks, and at any depth:
- A screen never passes if it has a missing or an extra box, wrong padding, a misdirected arrow, text or a marked picture that's backwards, or a box at a place that isn't listed above.
- If a parent and its children all have exactly their original widths, only the original's distances pass there, so a wrong order in a row can't.
- A screen passes if it has none of those mistakes, and no siblings have changed order.
- A screen that doesn't pass has at least one box blamed. What's found is never all knock-on effects.
- If a parent's padding is wrong, and it and all the children are right for the other direction, then the step that judges those children blames none as misplaced. That the later steps keep to this is only tested.
- If the only mistake is one box's place, then that box is blamed once, and nothing inside it, beside it or around it is flagged. This is proved where no box around it has gained or lost a flip.
- A marked group has to move with its parent like any other box, and what's inside it is measured from the left. If it has no flips in it or around it, then moving it whole leaves no mistake inside it, and flipping it never passes.
- Rounding never makes two distances equal if they're a pixel or more apart.
- Once the command line has been accepted, the exit code is 0 or 1 only if both files were read and parsed, and then it says whether the checker found anything.

The claims' terms are in src/screen_rules.stet, src/box_rules.stet and src/listed_places.stet. The proofs cover runs that finish: arithmetic overflow and indexes are checked at run time.

Only tested:
- Which boxes are in a box's row, and which of them is before it. Where widths have changed, the proofs above take that from the checker.
- That a wrong order in a row never passes where widths have changed.
- Which box is blamed for any other mistake, for several at once, inside a flip or beside a missing or extra box, and what counts as a knock-on effect.
- The report's words, numbers and causes.
- That an export is parsed correctly, and that a faulty one is refused.

Generated designs have rows, columns, lines beside a tall box, text, marks and flips. They're laid out in both directions, and have to pass. With one mistake planted, the right box has to be blamed, with the right numbers and cause. Generated rows have hairlines, empty boxes and fixed columns, and are laid out again with a box more or less. Disorderly screens are compared with a plain model box by box, with and without changed widths, and so are the flips that they blame and the rows that they excuse.
