// Picks a box in a correctly mirrored design, so that a test can plant one mistake there.
import ./builders { pixel, px }
import ./designs { Design, Edition, source_edition }
import ./layout { Element }

pub data Screen { original: Element, edition: Element }

pub fn Screen.of(design: Design, is_translated: Bool, uses_flips: Bool) -> Screen {
  Screen {
    original: design.lay_out("s", source_edition),
    edition: design.lay_out("s", Edition { is_translated, is_mirrored: true, uses_flips }),
  }
}

// A box of the edition as it should be, and what it inherits.
pub data Spot {
  path: Text,
  route: List<Int>,
  box: Element,
  is_kept: Bool,
  is_backwards: Bool,
  flips: List<Text>,   // each box from the screen down to this one that has gained or lost a flip
  groups: List<Text>,  // each marked one
}

// Returns one of the boxes that suit the test, at any depth.
pub fn Screen.pick(self, choice: u16, suits: fn(Spot) -> Bool) -> Spot? {
  top = Spot {
    path: "s",
    route: [],
    box: @edition,
    is_kept: false,
    is_backwards: false,
    flips: [],
    groups: [],
  }

  spots = spots_in(@original, top).filter(suits)
  if spots.is_empty() { none } else { spots[Int(choice) % spots.size] }
}

fn spots_in(original: Element, take outer: Spot) -> List<Spot> {
  var spot = outer
  if original.is_flipped != spot.box.is_flipped { spot.flips.push(spot.path) }
  if original.keeps_direction or spot.box.keeps_direction { spot.groups.push(spot.path) }
  spot.is_kept = not spot.groups.is_empty()
  spot.is_backwards = spot.is_backwards != spot.box.is_flipped

  var spots: List<Spot> = [spot]
  for index, box in spot.box.children {
    below = Spot { ..spot, path: "{spot.path}/{box.id}", route: spot.route + [index], box }
    spots.append(spots_in(original.children[index], below))
  }

  spots
}

pub fn Screen.change(edit self, spot: Spot, change: fn(edit Element)) {
  change_below(edit @edition, spot.route, change)
}

fn change_below(edit box: Element, route: [Int], change: fn(edit Element)) {
  [index, ..] = route else return change(edit box)
  change_below(edit box.children[index], route[1..], change)
}

// What the report should say of anything in this box that runs the wrong way.
pub fn Spot.cause(self) -> Str {
  if @is_kept { return "(flipped, but should keep its direction)" }
  if @flips.is_empty() { "(failed to mirror)" } else { "(mirrored twice)" }
}

pub fn Spot.leading_edge(self) -> Str {
  if @is_kept { "left" } else { "right" }
}

// Whether the box's children start from the right, in the export's numbers.
pub fn Spot.starts_from_right(self) -> Bool { @is_kept == @is_backwards }

// Returns a child's distance from this box's leading edge, in whole pixels.
pub fn Spot.distance_to(self, child: Element) -> Int {
  distance = if @starts_from_right() { @box.width - child.x - child.width } else { child.x }
  (distance + px(0.505)).floor_div(pixel)
}
