const found: List<Finding> = [
  Finding { path: "s/a", faults: [Fault { problem: :position(:right_to_left, 5, 0) }] },
  Finding {
    path: "s/b",
    faults: [Fault { problem: :position(:right_to_left, 55, 50), is_knock_on: true }],
  },
]

test "knock-on effects are only counted, unless they're asked for" {
  first = "s/a\n  misplaced: 5 px from its parent's right edge, should be 0\n"
  second = "s/b\n  [knock-on] misplaced: 55 px from its parent's right edge, should be 50\n"
  summary = "\n1 box at fault, with 1 knock-on effect"
  expect render(found, false) == first + summary + " that --all would list.\n"
  expect render(found, true) == first + second + summary + ".\n"
}

test "each knock-on effect is counted, even at a box that's also blamed" {
  knock_on = Fault { problem: :backwards, is_knock_on: true }
  faults: List<Fault> = [knock_on, Fault { problem: :arrow(none, :up) }, knock_on]
  expect render([Finding { path: "s", faults }], false)
    == "s\n  missing arrow: should point up\n"
      + "\n1 box at fault, with 2 knock-on effects that --all would list.\n"
}

test "a sibling's id can't send control characters to the terminal" {
  expect describe(Fault { problem: :order("a\nb", true) }) == "wrong order: should come before a�b"
}
