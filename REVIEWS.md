# Reviews

## 2027-01-07, at f7557fb
One bug was found, and it needs an unusual wrap.

### What was tried
All of it went through the built program.
- The 23 given cases, and about 50 faulty or odd exports: wrong types, nulls, repeated keys, other encodings, control characters in ids, and files that were cut short, doubled or piped.
- 30,000 designs from a separate layout script, with rows, forms, wraps, anchors, marks and optional boxes. Every correct one passed. Most then had one mistake planted. The surprises that were looked into all follow README.md and NOTES.md.
- 40,000 disorderly screens, some with numbers at the limit. None crashed, each failing one blamed a box, and just the lone boxes that aren't optional were listed. `optional` on a box that both editions have changed nothing. Shuffling siblings changed only the report's order, and which sibling a "wrong order" names.
- Large screens. A grid of 200,000 boxes took 4 s, and 5,000 nested flips took 0.1 s. One row's time grows with the square of its length: 5,000 boxes took 1.5 s, and 20,000 took 20 s.

### Bug: a wrap's order is misread when one edition lacks the tall box that joins a line
The original has one line: a centered chip `a`, a tall optional offer, and a chip `b` at the top.

```json
{"id": "s", "x": 0, "y": 0, "width": 360, "height": 60, "wrap": {"gap": 8}, "children": [
  {"id": "a", "x": 0, "y": 20, "width": 100, "height": 20},
  {"id": "offer", "x": 108, "y": 0, "width": 100, "height": 60, "optional": true},
  {"id": "b", "x": 216, "y": 0, "width": 100, "height": 20}]}
```

The edition has no offer, and has closed up correctly:

```json
{"id": "s", "x": 0, "y": 0, "width": 360, "height": 20, "children": [
  {"id": "a", "x": 260, "y": 0, "width": 100, "height": 20},
  {"id": "b", "x": 152, "y": 0, "width": 100, "height": 20}]}
```

**The right answer** is `No mistakes found.` README.md says that a wrap's children "that share a row, directly or through others, are one line", read from the left, so `a` comes before `b`. The ticket says that a box that has flowed to its place isn't listed. README.md also says that a lone box's siblings are "judged as if it weren't there", but that can't make it right to reverse two chips.

**The program** exits with 1, and blames `s/b` for `wrong order: should come before a`. Three variations go wrong too:
- With the edition's two `x` values exchanged, the chips really are in the wrong order. It prints `No mistakes found.` and exits with 0, against rules 2 and 9 of NOTES.md.
- Without `optional`, it blames `s/b` as well as the missing offer, against rule 7.
- Let the original have just `a` and `b`, at `x` 0 and 108 and `y` 0. Let the edition have `a` at (260, 20), `b` at (152, 0), and an optional box of 100 by 60 that ends their line at (44, 0). It blames `s/b` for `wrong order: should come after a`.

The answers were right when both editions had the offer, and when `a` and `b` were level.

### For the owner to decide
These follow README.md or NOTES.md, and each was seen. Places are from the leading edge, in a parent 360 px wide.

Reports that a designer may not expect:
1. **A row closes up for an optional box.** An optional offer is at 16, and a cart at 124. The edition has the cart at 16, and it's blamed. This is NOTES.md's open question, and designers are likely to meet it first.
2. **An Arabic-only optional chip starts a wrap's line.** The chip that it pushes along is blamed. The broken layout, with both chips in one place, passes. Without `optional`, the push is excused.
3. **A form has an optional line.** Its fields are anchored to all the labels, as README.md advises. If the edition lacks the optional label, and another label has become the longest, the fields are blamed. It passes once that label is taken out of `to`.
4. **Each edition has its own optional box in the same place,** at 244 to 344, after a title at 16 to 116. A button before it grows from 60 to 80 px and keeps its gap from that place, and is blamed. It passes if the two boxes have the same id.
5. **A centered box in an export that has only whole pixels.** A box 25 px wide has `x` 167 in both editions. It has "failed to mirror" by a pixel, even with a `center` anchor.
6. **A whole screen wasn't mirrored, and its rows are as wide as it is.** Each row is blamed, and the screen isn't named.

Mistakes that pass:

7. **A marked picture with a child is drawn backwards.** A marked map is flipped, and its centered caption is flipped back. Without the caption, the map is reported.
8. **The edition alone marks a group.** A toolbar that wasn't mirrored at all passes if it has `keep_direction` there.
9. **An optional box has a different parent in each edition.** It isn't checked at all, so its arrow can point the wrong way.
10. **A label that filled its row is left at the wrong edge,** once it has shrunk from 328 to 100 px.
11. **Two boxes change order vertically,** in a column, or by moving from one row to two lines outside a wrap.
12. **A label runs off the screen, or under a tall box** that followed another line in the original.
13. **A centered box is a pixel off,** where its width differs by 0.1 px.

## 2027-01-07, second review, at af90fe2
One more bug was found, in exports whose numbers have more than three decimals. The code is the same as in the first review, so its bug is still open.

### What was tried
All of it went through the built program.
- Exact mirrors with fractions as exporters write them: in full, as 32-bit floats, to one or two decimals, in 64ths, and as equal shares of a parent. This found the bug.
- 20,000 generated screens, about half with mistakes, against builds from before the last three tickets. Their reports or exit codes were the same wherever a ticket says that they must be.
- The same screens, placed twice inside another, stretched vertically, and described with other flips. No answer changed. Moving boxes to where the report says always cleared its "misplaced" lines.
- Grids of equal tiles with one moved, missing or extra, Arabic and escaped ids, escaped keys, faulty command lines and a full disk.
- Large screens of other shapes. A table of 109,500 cells took 2.5 s, and 1,000 fields that each name 1,000 labels took 0.3 s. A wrap in reverse order is quadratic: 4,000 boxes took 0.3 s, and 20,000 took 8 s.

### Bug: with long fractions, an exact mirror can be blamed, and a box that's a pixel off can pass
The original:

```json
{"id": "s", "x": 0, "y": 0, "width": 360, "height": 100, "children": [
  {"id": "a", "x": 10.4946, "y": 0, "width": 20.0006, "height": 20}]}
```

The edition:

```json
{"id": "s", "x": 0, "y": 0, "width": 360, "height": 100, "children": [
  {"id": "a", "x": 329.5048, "y": 0, "width": 20.0006, "height": 20}]}
```

**The right answer** is `No mistakes found.`, by rule 1 of NOTES.md. No width has changed, and 360 − 329.5048 − 20.0006 is exactly 10.4946. The two distances are equal, so no rule for rounding them can make them differ. README.md allows fractions, and sets no limit on their digits.

**The program** exits with 1, and blames `s/a` for `misplaced: 10 px from its parent's right edge, should be 11`. It goes wrong in two more ways:
- With the edition's `x` at 328.5048, the box is exactly one pixel off. It prints `No mistakes found.` and exits with 0. That's against rule 3, and against README.md's "Rounding never makes two distances equal if they're a pixel or more apart", which it lists as proved.
- It also happens at an exact half pixel. Let a parent with `"wrap": {"gap": 0}` be 320 px wide in the original and 345 in the edition. Fill it with one line of 28 equal cells, with ids from 0, and write their numbers in full. Cell 14 is at its place, 172.5, and is blamed for `misplaced: 173 px from its parent's right edge, should be 172`. Moved to 171.5, it passes. Both are against rule 9.

It's rare for one box, but one box fails a screen. Of 1,000 exactly mirrored screens, each with 100 boxes at random places and widths of six decimals, 28 were blamed.

### For the owner to decide
These follow README.md or NOTES.md, and each was seen. The numbers go on from the first review's, and parents are 360 px wide.

Reports that a designer may not expect:

14. **An export is rounded to one or two decimals.** A box's distance can then come out as 10.49 in one edition and 10.50 in the other, and it's blamed for a pixel. Of 1,000 correct screens like those above, 212 failed at two decimals, and 927 at one.
15. **One tile of a grid has moved up its column.** A wrap has 12 equal tiles, 3 to a line, and the edition has the tenth one first. The nine that it passed are blamed, three with "failed to mirror", and it isn't. If the tiles are a pixel narrower in the edition, it alone is blamed.
16. **A grid of two equal columns gains or loses a tile,** and is said to have "failed to mirror". In a wrap, that's said of the tile that an extra one pushes along. With no `wrap`, it's said of the whole grid when the first of six tiles is missing.
17. **An original doesn't fit its own `wrap`,** as with boxes 12 px apart and a `gap` of 8. Nothing says so. The true mirror passes until a width changes. Then it's blamed, and an edition with gaps of 8 passes.
18. **`"text": ""` counts as a label.** An arrow icon that has it, and is correctly mirrored by a flip, is blamed as backwards.

A mistake that isn't listed:

19. **A wrap has several boxes out of order.** With five lines of one box each in reverse order, the whole report is that `a` should come before `b`, even with `--all`. The screen fails, but nothing is said of the other three.
