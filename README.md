# mirrorcheck

Checks that a screen's right-to-left edition mirrors its left-to-right one. It finds boxes that failed to mirror, were mirrored twice, or were flipped when they should have kept their direction, and reports each mistake at the box where it begins.

    stet build
    tmp/main examples/contact.en.json examples/contact.ar-mistakes.json

```text
contact/header/back
  misdirected arrow: points left, should point right (mirrored twice)
contact/name
  swapped padding: 24 px left and 8 right, should be 8 px left and 24 right (failed to mirror)
contact/phone
  wrong order: its children start from the right, should start from the left (flipped, but should keep its direction)
contact/actions
  misplaced: 176 px from its parent's right edge, should be 16 (failed to mirror)

4 boxes at fault, with 4 knock-on effects that --all would list.
```

With examples/contact.ar.json in second place, it prints `No mistakes found.` A knock-on effect is one that follows from another box's mistake, such as a child that its parent's padding has moved. The exit code is 0 for no mistakes, 1 for some, and 2 if the screen couldn't be checked.

## The exports
Each file is one JSON box, the screen, with the others nested in it. Numbers are pixels, and may have fractions.

| Field | Needed | Meaning |
|-|-|-|
| `id` | yes | Pairs the box with its other edition. Siblings need different ids, and can be listed in any order. |
| `x`, `y` | yes | Its top left corner, from its parent's top left corner, in both editions. |
| `width`, `height` | yes | Its size, including padding. |
| `children` | | A list of boxes. |
| `padding` | | Such as `{"left": 24, "right": 8}`. `top` and `bottom` are allowed and ignored. |
| `arrow` | | Where it points: `left`, `right`, `up` or `down`. |
| `text` | | Its label. A box that has one must never be drawn backwards. |
| `keep_direction` | | `true` marks an exception, such as a phone number or a logo. Everything inside it stays as in the original, and the box itself still moves with its parent. A mark in either edition counts. |
| `flipped` | | `true` if the box has a horizontal flip, which reflects everything inside it. Give its padding, its arrow and its children as they are before the flip. |

## Where a box should sit
The leading edge is the right one, or the left one inside a marked group. If no width has changed, a box has to be as far from its parent's leading edge as in the original, to the nearest pixel. Where translation has changed widths, any of these is accepted:

- It keeps that distance, unless the box before it in its row has grown or been pushed into it.
- It moves by as much as the boxes before it have grown or shrunk. They're counted from the start of the row, or from any box that may keep its distance.
- It moves with the trailing edge, if it comes after its row's widest gap, or if no gap in the row is over 24 px.
- Its row's widest gaps were equal, and still are.
- It was centered, by itself or with its row, and still is. A row isn't centered but spread out if a gap between its boxes is over 24 px, and is also more than the row's distance from the leading edge.

Any other place is a mistake. A row has a gap at each end too. Those gaps, centering and the trailing edge are all measured inside the parent's padding.

## What's proved and what's tested
Proved, for the functions that judge one box:
- Padding passes exactly when it's the original's in whole pixels, swapped if the box runs from right to left.
- An arrow passes exactly when it points as in the original, with left and right exchanged if the box runs from right to left.
- Given a box's row, it's allowed each place in the list above, and no other. If no width has changed, that's only the original's distance. Finding the row and measuring the box are only tested.
- Rounding never makes two distances equal if they're a pixel or more apart.

The rest is only tested: reading exports, flips, marks, order, which box is blamed, and the report. Generated designs are laid out in both directions, and have to pass. With one mistake planted, the right box has to be blamed. Disorderly screens are compared with a plain model. Arithmetic overflow and indexes are checked at run time.
