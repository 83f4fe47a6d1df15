// Boxes that may belong to one edition only.
import ./answers { blamed, faults, knock_on, misplaced, report_on }
import ./builders {
  anchored, box, flipped, high, kept, label, optional, padded, pointing, px, wide_screen,
}
import ./layout { Element }

const missing = "missing: only the left-to-right edition has it"
const extra = "extra: only the right-to-left edition has it"

test "each edition may have an optional box of its own" {
  offer = high(box("offer", 16, 328, [label(box("terms", 8, 120, y: 8))], y: 80), 60)
  original = wide_screen([label(box("date", 16, 100)), optional(offer)])
  edition =
    wide_screen([label(box("date", 264, 80)), optional(label(box("hijri", 254, 90, y: 30)))])
  expect report_on(original, edition, lists_knock_ons: true) == "No mistakes found.\n"
}

test "other boxes are still missing or extra, and only they are counted" {
  offer = optional(box("offer", 16, 200, y: 40))
  original = wide_screen([label(box("title", 16, 100)), offer, box("help", 16, 60, y: 80)])
  edition = wide_screen([label(box("title", 264, 80)), box("note", 244, 100, y: 120)])
  expect report_on(original, edition, lists_knock_ons: true)
    == "s/help\n  {missing}\ns/note\n  {extra}\n\n2 boxes at fault.\n"
}

test "an optional box that both editions have is checked like any other" {
  (before, after) = (pointing(box("next", 16, 24), :right), pointing(box("next", 16, 24), :left))
  expect faults(
    wide_screen([each(optional(before), before)]),
    wide_screen([each(optional(after), after)]),
  ) == ["s/next {misplaced(320, 16)} (failed to mirror)"]
}

test "the boxes inside an optional one aren't optional, nor are those inside an optional screen" {
  card = box("card", 16, 200, [label(box("name", 8, 100, y: 8)), label(box("price", 8, 60, y: 40))])
  edition = wide_screen([optional(box("card", 144, 200, [label(box("name", 112, 80, y: 8))]))])
  expect faults(wide_screen([optional(card)]), edition) == ["s/card/price {missing}"]
  expect faults(optional(wide_screen([card])), optional(wide_screen([]))) == ["s/card {missing}"]
}

test "a box can be optional inside a marked group, and its contents aren't checked" {
  digits = [label(box("code", 0, 50)), label(box("number", 58, 150))]
  hint = optional(box("hint", 100, 120, [flipped(label(box("words", 0, 120)))], y: 40))
  original =
    wide_screen([pointing(box("back", 16, 24), :left), kept(box("phone", 16, 220, digits, y: 40))])
  edition = wide_screen([
    pointing(box("back", 320, 24), :left),
    kept(box("phone", 124, 220, digits + [hint], y: 40)),
  ])
  expect faults(original, edition)
    == ["s/back misdirected arrow: points left, should point right (failed to mirror)"]
}

test "a box that has moved to another parent has to be optional in each" {
  original = wide_screen([box("a", 0, 360, [optional(box("tip", 0, 20))]), box("b", 0, 360, y: 40)])
  edition = wide_screen([box("a", 0, 360), box("b", 0, 360, [box("tip", 340, 20)], y: 40)])
  expect faults(original, edition) == ["s/b/tip {extra}"]
}

test "an optional box doesn't excuse a misplaced box in its row" {
  // The row may close up or make room by 48 px, or stay as it is.
  is_in_original = each(false, true)
  moved = if is_in_original { 64 } else { 160 }
  (place, slip) = (each(112, moved), each(0, 1))
  var original = wide_screen([box("cut", 16, 40), box("paste", 112, 40)])
  var edition = wide_screen([box("cut", 304, 40), box("paste", 320 - place - slip, 40)])
  if is_in_original {
    original.children.push(optional(box("star", 64, 40)))
  } else {
    edition.children.push(optional(box("star", 256, 40)))
  }

  expected: List<Text> = if slip == 0 { [] } else { ["s/paste {misplaced(place + 1, place)}"] }
  expect faults(original, edition) == expected
}

test "a row may close up for an optional box or stay, but not close by another gap" {
  original = wide_screen([optional(box("offer", 16, 100)), box("cart", 124, 60)])
  expect faults(original, wide_screen([box("cart", each(284, 176), 60)])) == []
  expect faults(original, wide_screen([box("cart", 283, 60)])) == ["s/cart {misplaced(17, 16)}"]
}

test "a row may make room for an optional box, beside a longer label" {
  original = wide_screen([box("date", 16, 60), box("time", 84, 40)])
  edition =
    wide_screen([box("date", 274, 70), optional(box("hijri", 176, 90)), box("time", 128, 40)])
  expect faults(original, edition) == []
}

fn bar(take buttons: List<Element>) -> Element { wide_screen([box("title", 16, 100)] + buttons) }

test "boxes at the trailing edge may close up toward it" {
  original = bar([box("search", 256, 24), optional(box("share", 288, 24)), box("more", 320, 24)])
  edition = wide_screen([box("title", 264, 80), box("search", 48, 24), box("more", 16, 24)])
  expect faults(original, edition) == []
}

test "a box that's left under a neighbor that has made room is blamed" {
  width = each(80, 20)
  original = wide_screen([box("date", 16, 100), box("time", 124, width)])
  edition = wide_screen([
    optional(box("hijri", 304, 40)),
    box("date", 196, 100),
    box("time", 236 - width, width),
  ])
  expect faults(original, edition) == ["s/time {misplaced(124, 172)}"]
}

test "a missing box still excuses its row, if an optional one is in it too" {
  original = wide_screen([box("cut", 16, 40), optional(box("star", 64, 40)), box("paste", 112, 40)])
  expect faults(original, wide_screen([box("paste", 304, 40)]))
    == ["s/cut {missing}", "s/paste {knock_on(16, 64)}"]
}

test "a box that names an absent optional one has the list's places, and is blamed for a slip" {
  underline = anchored(high(box("underline", 100, 60, y: 22), 2), :start, "calls")
  original = wide_screen([box("chats", 16, 60), optional(box("calls", 100, 60)), underline])
  (x, expected): (Int, List<Text>) = each((210, []), (190, ["s/underline {misplaced(120, 100)}"]))
  edition = wide_screen([box("chats", 264, 80), high(box("underline", x, 50, y: 22), 2)])
  expect faults(original, edition) == expected
}

test "it's still a knock-on effect of another sibling that it names" {
  field = anchored(box("field", 104, 200, y: 60), :start, each("name promo", "promo name"), :end)
  original = wide_screen([box("name", 16, 80), optional(box("promo", 16, 60, y: 30)), field])
  moved = box("field", 51, 200, y: 60)
  expect faults(original, wide_screen([box("name", 264, 80), moved]))
    == ["s/field {misplaced(109, 104)}"]
  expect faults(original, wide_screen([box("name", 259, 80), moved]))
    == ["s/name {misplaced(21, 16)}", "s/field {knock_on(109, 104)}"]
  expect faults(original, wide_screen([moved]))
    == ["s/name {missing}", "s/field {knock_on(109, 104)}"]
}

test "where it and that sibling would only excuse each other, the one with no anchor is blamed" {
  price = anchored(box("price", 252, 60), :end, "chevron promo", :start)
  promo = box("promo", 320, 24, y: 40)
  edition = wide_screen([box("price", 54, 60), box("chevron", 22, 24)])
  expect faults(wide_screen([price, box("chevron", 320, 24), optional(promo)]), edition)
    == ["s/price {knock_on(246, 252)}", "s/chevron {misplaced(314, 320)}"]

  // A missing box takes the blame for both.
  expect faults(wide_screen([price, box("chevron", 320, 24), promo]), edition)
    == ["s/promo {missing}", "s/price {knock_on(246, 252)}", "s/chevron {knock_on(314, 320)}"]
}

test "an optional badge doesn't hide that a marked picture is flipped" {
  logo = kept(box("logo", 0, 40))
  badged = kept(box("logo", 0, 40, [optional(box("badge", 15, 10))]))
  (original, edition) = each((logo, badged), (badged, logo))
  expect faults(original, edition) == []
  expect faults(original, flipped(edition))
    == ["logo backwards: it's drawn as its mirror image (flipped, but should keep its direction)"]
}

test "a box is blamed if the one after it has made room toward the trailing edge" {
  original = bar([box("search", 288, 24), box("more", 320, 24)])
  edition = [box("title", 244, 100), box("more", 48, 24), optional(box("share", 16, 24))]
  expect faults(original, wide_screen(edition + [box("search", 80, 24)])) == []
  expect faults(original, wide_screen(edition + [box("search", 48, 24)]))
    == ["s/search {misplaced(288, 256)}"]
}

test "if the list has no place that's clear of that neighbor, the box should just touch it" {
  original = wide_screen([box("title", 12, 200), box("more", 320, 24)])
  edition =
    wide_screen([box("title", 148, 200), box("more", 126, 24), optional(box("offer", 16, 102))])
  expect faults(original, edition) == ["s/title {misplaced(12, 10)}"]
}

test "a box that's left behind under a wide optional one is blamed, and not its neighbor" {
  original = wide_screen([box("date", 16, 60), box("time", 84, 40)])
  edition =
    wide_screen([optional(box("hijri", 254, 90)), box("date", 186, 60), box("time", 236, 40)])
  expect faults(original, edition) == ["s/time wrong order: should come after date"]
}

test "an optional box at the far end doesn't let a title stay on the wrong side" {
  expect faults(bar([optional(box("offer", 320, 24))]), bar([]))
    == ["s/title {misplaced(244, 16)} (failed to mirror)"]
}

test "a tall optional box closes up each line beside it, by its gap to the nearest" {
  original = wide_screen([
    optional(high(box("avatar", 16, 40), 40)),
    box("name", 64, 90),
    box("status", 76, 90, y: 20),
  ])
  expect faults(original, wide_screen([box("name", 254, 90), box("status", 242, 90, y: 20)])) == []
  expect faults(original, wide_screen([box("name", 254, 90), box("status", 254, 90, y: 20)]))
    == ["s/status {misplaced(16, 28)}"]
}

test "boxes that overlap in the original may overlap as much once they've closed up" {
  original = wide_screen([box("a", 16, 32), optional(box("b", 40, 32)), box("c", 64, 32)])
  expect faults(original, wide_screen([box("a", 312, 32), box("c", 288, 32)])) == []
}

test "an anchored box follows a sibling that has closed up, and can't stay behind" {
  dot = anchored(high(box("dot", 180, 8, y: -8), 8), :center, "cart", :end)
  original = wide_screen([optional(box("offer", 16, 100)), box("cart", 124, 60), dot])
  (x, expected): (Int, List<Text>) = each((280, []), (172, ["s/dot {misplaced(180, 72)}"]))
  expect faults(original, wide_screen([box("cart", 284, 60), high(box("dot", x, 8, y: -8), 8)]))
    == expected
}

test "an optional box in no row changes no width" {
  centered = anchored(Element { ..box("a", 0, 41), x: px(159.5) }, :center)
  original = wide_screen([centered, optional(box("offer", 16, 100, y: 40))])
  expect faults(original, wide_screen([box("a", 160, 41)]))
    == ["s/a {misplaced(159, 160)} (failed to mirror)"]
}

test "wrong padding is blamed alone for a row that has closed up" {
  original = padded(wide_screen([optional(box("offer", 16, 100)), box("cart", 124, 60)]), 16, 16)
  expect faults(original, padded(wide_screen([box("cart", 280, 60)]), 16, 20)) == [
    "s wrong padding: 16 px left and 20 right, should be 16 px left and 16 right",
    "s/cart {knock_on(20, 16)}",
  ]
}

test "a row that wasn't mirrored is blamed, whether or not it has moved for an optional box" {
  original = wide_screen([box("a", 16, 40), box("b", 64, 40)])
  edition = each(
    wide_screen(original.children + [optional(box("x", 304, 40))]),
    wide_screen([optional(box("x", 16, 40)), box("a", 64, 40), box("b", 112, 40)]),
  )
  expect blamed(original, edition) == ["s"]
}

test "wrong padding is blamed alone for a listed box, an anchored one and one that has closed up" {
  original = wide_screen([
    box("title", 16, 100),
    anchored(box("name", 16, 100, y: 30), :start),
    optional(box("offer", 16, 100, y: 60)),
    box("cart", 124, 60, y: 60),
  ])
  edition =
    wide_screen([box("title", 220, 120), box("name", 260, 80, y: 30), box("cart", 280, 60, y: 60)])
  expect report_on(padded(original, 16, 16), padded(edition, 16, 20), lists_knock_ons: true) == """
    s
      wrong padding: 16 px left and 20 right, should be 16 px left and 16 right
    s/title
      [knock-on] misplaced: 20 px from its parent's right edge, should be 16
    s/name
      [knock-on] misplaced: 20 px from its parent's right edge, should be 16
    s/cart
      [knock-on] misplaced: 20 px from its parent's right edge, should be 16

    1 box at fault, with 3 knock-on effects.

    """
}

test "a box that's far from its row's optional one can fail to mirror, unless it's anchored" {
  (offer, close) = (optional(box("offer", 16, 100)), box("close", 320, 24))
  edition = padded(wide_screen([close]), 16, 16)
  expect faults(padded(wide_screen([offer, close]), 16, 16), edition) == []
  expect faults(padded(wide_screen([offer, anchored(close, :end)]), 16, 16), edition)
    == ["s/close {misplaced(16, 320)} (failed to mirror)"]
}

test "a slip next to an edition's optional box passes, or is blamed on a sibling" {
  // The date is 3 px past its place, which is 64.
  (date, slipped) = (box("date", 16, 60), [optional(box("hijri", 304, 40)), box("date", 233, 60)])
  expect faults(wide_screen([date]), wide_screen(slipped)) == []
  expect faults(
    wide_screen([date, box("time", 84, 40)]),
    wide_screen(slipped + [box("time", 188, 40)]),
  ) == ["s/time {misplaced(132, 135)}"]
}
