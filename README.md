# mirrorcheck

An Arabic screen runs from right to left, apart from a few things, such as phone numbers, that keep their usual direction. mirrorcheck compares a designer's exports of a screen's two editions: the left-to-right one, which this page calls the *original*, and the right-to-left one, which it calls the *edition*. It finds boxes that failed to mirror, were mirrored twice, or were flipped when they should have kept their direction. Each mistake is reported at the box where it begins.

## Checking a screen
Build the program from the top of this project. Then give it the original's export, followed by the edition's:

    stet build
    tmp/main examples/contact.en.json examples/contact.ar-mistakes.json

It prints each box that's at fault, and what's wrong with it:

```text
contact/header/back
  misdirected arrow: points left, should point right (mirrored twice)
contact/name
  swapped padding: 24 px left and 8 right, should be 8 px left and 24 right (failed to mirror)
contact/phone
  wrong order: its children start from the right, should start from the left (flipped, but should keep its direction)
contact/actions
  misplaced: 176 px from its parent's right edge, should be 16 (failed to mirror)

4 boxes at fault, with 4 knock-on effects that --all would list.
```

A *knock-on effect* follows from another box's mistake, as when a parent's wrong padding has moved its child. Add `--all` to list those too. With examples/contact.ar.json as the edition, the program prints `No mistakes found.`

The exit code is 0 if there are no mistakes, 1 if there are some, and 2 if the screen couldn't be checked.

## The exports
Each file is one JSON box, the screen, with the others nested in it. Numbers are pixels, and may have fractions.

| Field | Needed | Meaning |
|-|-|-|
| `id` | yes | Pairs the box with its other edition. Siblings need different ids, and can be listed in any order. |
| `x`, `y` | yes | Its top left corner, from its parent's top left corner, in both editions. |
| `width`, `height` | yes | Its size, including padding. |
| `children` | | A list of boxes. |
| `padding` | | Such as `{"left": 24, "right": 8}`. `top` and `bottom` are allowed and ignored. |
| `arrow` | | Where it points: `left`, `right`, `up` or `down`. |
| `text` | | Its label. A box that has one must never be drawn backwards. An empty one is the same as none. |
| `keep_direction` | | `true` marks an exception, such as a phone number or a logo. Everything inside it stays as in the original, and the box itself still moves with its parent. A mark in either edition counts. |
| `flipped` | | `true` if the box has a horizontal flip, which reflects everything inside it. Give its padding, its arrow and its children as they are before the flip. |
| `optional` | | `true` if the other edition needn't have the box, such as a Hijri date or an offer that only runs in English. |
| `anchor` | | What the box is attached to, such as `{"edge": "start", "to": ["name", "email"], "at": "end"}`. |
| `wrap` | | Such as `{"gap": 8}`, if its children that have no anchor flow in lines. |

An export is refused if it has an unknown field, a negative size or padding, or an id that's used twice in one parent.

## Where a box should sit
A box's place is its distance from its parent's leading edge. That's the right edge, or the left one inside a marked group. A box that's less than a quarter of a pixel from an allowed place passes. Otherwise the two distances are compared in whole pixels, so 10.4 and 10.6 are the same place, and 10.3 and 10.6 aren't.

If a parent and its children all have their original widths, each child has to be at the original's distance. Where translation has changed widths, an anchored or wrapped box has one place, which the next section gives. Any other box may be at any place in this list:

- It keeps that distance, if there's room for the boxes before it in its row.
- It moves by as much as the boxes before it have grown or shrunk. They're counted from the start of the row, or from any box that has room to keep its distance.
- It moves with the trailing edge, if it comes after its row's widest gap, or if no gap in the row is over 24 px.
- Its row's widest gaps were equal, and still are.
- It was centered, by itself or with its row, and still is. A row isn't centered but spread out if a gap between its boxes is over 24 px, and is also more than the row's distance from the leading edge.

A row has a gap at each end too. Those gaps, centering and the trailing edge are all measured inside the parent's padding.

Any other place is a mistake. So is either of the first two, if the box before it has also stayed or moved in one of those ways, and now covers at least a pixel more of it.

## Saying what a box is attached to
`anchor` and `wrap` describe the original as it's shown, after any flips. They're ignored in the edition.

```json
{"id": "tags", "x": 0, "y": 0, "width": 360, "height": 72,
 "padding": {"left": 16, "right": 16}, "wrap": {"gap": 8}, "children": [
  {"id": "work", "x": 16, "y": 0, "width": 180, "height": 32},
  {"id": "family", "x": 204, "y": 0, "width": 100, "height": 32},
  {"id": "travel", "x": 16, "y": 40, "width": 80, "height": 32},
  {"id": "badge", "x": 88, "y": 34, "width": 16, "height": 16,
   "anchor": {"edge": "center", "to": ["travel"], "at": "end"}},
  {"id": "clear", "x": 304, "y": 40, "width": 40, "height": 32, "anchor": {"edge": "end"}}]}
```

**An anchored box** keeps its point as far along from its target's point as in the original. If a center puts it between two pixels, either passes.

- `edge` is the box's point: `start`, `center` or `end`. Start is the leading side, so it's the left in the original and inside a marked group.
- `to` lists siblings, which are taken as one target that spans them all. Without it, the target is the parent, inside its padding.
- `at` is the target's point, and defaults to `edge`.

A named sibling is taken where the edition has it or, if it's out of place, where it should be. If the edition lacks one, the list above gives the box's places. An anchored box still counts in its siblings' rows, and has to keep its order there.

**In a wrap,** the children with no anchor that share a row, directly or through others, are one line. Their order is the original's, line by line from the top, and each line from the left. The edition may break its lines anywhere. Each line starts just inside the leading padding, and has its boxes in that order, `gap` apart. A box on a line above one that it should follow is a wrong order.

An original is refused if an anchor lacks `edge`, has an empty `to`, names something that isn't a sibling, or leads back to its own box. It's also refused if a wrap lacks `gap` or has a negative one, or if an anchor or a wrap has an unknown name or value.

## A box that only one edition has
Such a box is reported as missing or extra, and its contents aren't checked. If it's optional in the edition that has it, it isn't listed or counted, even with `--all`:

```json
{"id": "hijri", "x": 254, "y": 30, "width": 90, "height": 20, "text": "29 رجب", "optional": true}
```

`optional` works at any depth, in marked groups too. It doesn't apply to the boxes inside, and has no effect on the screen itself or on a box that both editions have.

**In a row,** an optional box counts as a change of width, even if its parent and siblings all keep theirs. The change is its own width, plus its gap to its nearest sibling. The row shrinks by that much at that point if the original has it, and grows if the edition does. The list above then gives the places, the trailing edge and center included, and anchored boxes follow the siblings that they name. The row may also stay as if the box weren't there, but a box that's left under a neighbor that has made room is blamed. A row that closes by another gap is reported.

**In a wrap,** a box joins its line even if the other edition lacks it. The wrap then counts as having changed its widths, so its boxes flow on to their places, and its lines may break elsewhere. An optional box that only the edition has takes up its width and a gap, if it starts where its line's next box should. Elsewhere it takes no room.

## Limits
Unless the original says what a box is attached to, the checker goes by the list of places. So a correct layout that's outside the list is reported, and a wrong one that's in it passes. An anchor or a wrap lifts these limits:

| Limit | What lifts it |
|-|-|
| A row that wraps at a different box in the translation is reported. | Give its parent a `wrap`. |
| Tabs with half a gap at each end are reported. | Anchor each tab's `center` to the parent, if the parent keeps its width. |
| A row whose flexible gap is narrower than a fixed gap of over 24 px is reported. | Anchor the boxes after the flexible gap to the parent's `end`, or to each other. |
| A badge, an underline or a form's field is reported when it follows a box outside its row. | Anchor it to that box, or to all the form's labels. |
| A tall box follows only the line that was longest in the original. If another becomes the longest, the box is reported when that line pushes it, and passes when it's left under that line. | Anchor it to all the lines. |
| A label that filled its row, with the same gap of up to 24 px at each end, passes at either edge once it's shorter. | Anchor its `start` to the parent. |
| An optional box's gap counts however wide it is. So if its row has just one other box, far from it, that box can pass though it failed to mirror. | Anchor that other box. |

These limits remain:

- A slip of the box next to an edition's optional one changes the gap between them. So the slip can pass, or be blamed on a sibling.
- A missing or extra box is taken to have moved the rest of its row. So a small slip in that row is blamed only once both editions have the same boxes, apart from optional ones.
- A tall box that only one edition has joins the wrap's lines that it's beside, and their boxes may then be blamed for their order.
- Nothing says where a wrap should break. But if no width has changed, and it has neither lost nor gained a box of its lines, it has to break where the original does.
- Boxes at their places can overlap or run off the screen. A box is only compared with the one before it, and with a neighbor that has moved for an optional box. So a label that keeps to the trailing edge may grow over its neighbor.
- Nothing vertical is compared, apart from the order of a wrap's lines. So a column can be in any order.
- A line with no height isn't in the row of a box whose top or bottom edge it lies on, and two boxes with no width at one point have no order. Either can be reported when a label pushes it.
- The quarter of a pixel allows for an export that's rounded to one decimal or more. But where widths have changed, its rounding can add up to more along a row, and a correct box is then reported.
- An export is refused if it has a number beyond 100,000,000, is over 1 GiB, or nests more than about 5,000 boxes. If the widths and gaps of one row or line add up to trillions of pixels, the program may stop with exit code 101.

## What's proved and what's tested
### Proved
These hold for every two screens that have been read, with their flips and marks, and at any depth:

- A screen never passes if it has a missing or an extra box that isn't optional, wrong padding, a misdirected arrow, backwards text, or a box at a place that isn't given above. For an anchored or wrapped box that's its one place, whatever the list would allow.
- Nor does it pass if a marked picture is backwards. That means a box with no children, apart from optional ones that only one edition has. A picture with a caption inside it is judged only by its contents, and can pass when it's backwards.
- A screen passes if it has none of those mistakes, and no siblings have changed order. That holds whatever optional boxes only one edition has, and whatever is in them.
- If a parent and its children all have exactly their original widths, only the original's distances pass there, so a wrong order in a row can't. A box that's less than a quarter of a pixel from its distance is in place, and one that's a pixel from it isn't. This leaves out a wrap that has lost or gained a box of its lines, and a parent with a row that has lost or gained an optional box.
- A screen that doesn't pass has at least one box blamed. What's found is never all knock-on effects.
- If the only mistake is one box's place, then that box is blamed once, and nothing inside it, beside it or around it is flagged. This is proved where no anchor names it, and no box around it has gained or lost a flip.
- A marked group has to move with its parent like any other box, and what's inside it is measured from the left. Moving it whole leaves no mistake inside it, and flipping it with nothing else changed never passes. Those two are proved where it has no other flips in it or around it.
- Rounding never makes two distances equal if they're a pixel or more apart once they've been read, to six decimals.
- Once the command line has been accepted, the exit code is 0 or 1 only if both files were read and parsed, and then it says whether the checker found anything.

These are proved of one step of the check, and only tested from there to the report:

- If a parent's padding is wrong, and the padding and all the children would be right in the other direction, no child is blamed as misplaced.
- An anchored or wrapped box is in place exactly when it's at its one place, so long as the siblings that anchors name are all in theirs.
- The places on a wrap's line start at the padding, are one gap apart, and never overlap, before any room is made for an optional box.

The proofs cover runs that finish, since arithmetic overflow and indexes are checked at run time. The claims' terms are in src/screen_rules.stet, src/box_rules.stet, src/listed_places.stet, src/tied_places.stet and src/rounding_rules.stet. They repeat the checker's rules and numbers on purpose, so that one slip can't change both.

### Only tested
The proofs take two jobs from the checker as they are. So where widths have changed, a slip in either could pass a wrong place or report a right one:

- It finds rows and lines: which boxes are in each and in what order, the gaps in a row, and a wrap's own `gap`.
- It works out the room that an optional box takes in a row or a wrap, its siblings' places there, and which of them are left under a neighbor.

These are only tested too:

- An export is parsed correctly, and a faulty one is refused.
- An exact mirror passes, and a box that's a pixel off doesn't, in the export's own numbers. That's tried with up to nine decimals.
- An anchored box gets the right place when a sibling that it names is out of place.
- A wrong order never passes between a wrap's lines, or in a row where widths have changed.
- In a screen with other mistakes, each missing or extra box is listed, and no optional one is.
- The right box is blamed, with the right knock-on effects, for any mistake but one box's place. That also goes for several mistakes at once, and for one that's inside a flip or beside a missing or extra box.
- The report has the right words, numbers and causes.

Besides worked examples, there are three kinds of test:

- **Generated layouts** of rows, columns, wraps and anchors are laid out for both editions, as a design tool would, and have to pass. With one mistake planted, the right box has to be blamed.
- **Disorderly screens,** whose boxes overlap and sit between pixels, are compared box by box with a slow, plain model that shares no code with the checker.
- **Scripts** in test/ run the built program, on screens of 100,000 boxes and more.
