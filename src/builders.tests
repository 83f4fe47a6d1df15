// Short ways for tests to write layouts, in pixels.
import ./layout { Anchor, Arrow, Element, Padding, Point }

// The program holds distances in millionths of a pixel.
pub const pixel = 1_000_000

// A distance of this many pixels, which may have a fraction.
pub fn px(pixels: F64) -> Int {
  (pixels * F64(pixel)).round().to_int() else panic("a test's distance fits in an Int")
}

pub fn box(id: Str, x: Int, width: Int, take children: List<Element> = [], y: Int = 0) -> Element {
  Element { id, x: x * pixel, y: y * pixel, width: width * pixel, height: px(20), children }
}

pub fn screen(take children: List<Element>) -> Element { box("s", 0, 300, children) }

pub fn wide_screen(take children: List<Element>) -> Element { box("s", 0, 360, children) }

pub fn kept(take element: Element) -> Element { Element { ..element, keeps_direction: true } }

pub fn padded(take element: Element, left: Int, right: Int) -> Element {
  Element { ..element, padding: Padding { left: left * pixel, right: right * pixel } }
}

pub fn pointing(take element: Element, arrow: Arrow) -> Element { Element { ..element, arrow } }

pub fn flipped(take element: Element) -> Element { Element { ..element, is_flipped: true } }

pub fn label(take element: Element) -> Element { Element { ..element, has_text: true } }

pub fn optional(take element: Element) -> Element { Element { ..element, is_optional: true } }

// `to` is the siblings' ids, with spaces between them.
pub fn anchored(take element: Element, edge: Point, to: Str = "", at: Point? = none) -> Element {
  Element {
    ..element,
    anchor: Anchor { edge, to: to.words().map(id => copy id), at: at else edge },
  }
}

pub fn high(take element: Element, height: Int) -> Element {
  Element { ..element, height: height * pixel }
}

pub fn wrapping(take element: Element, gap: Int) -> Element {
  Element { ..element, wrap_gap: gap * pixel }
}

// The x that puts a child as far from one side of its parent as it now is from the other.
pub fn mirror_x(child: Element, parent: Element) -> Int { parent.width - child.x - child.width }

// Moves each child to its mirror image, and changes nothing inside it.
pub fn mirrored(take parent: Element) -> Element {
  var element = parent
  for index in 0..element.children.size {
    element.children[index].x = mirror_x(element.children[index], element)
  }

  element
}

// Takes an edition that's laid out from the left, with even padding. Returns it mirrored by its
// places, mirrored by a flip, and marked to stay.
pub fn in_each_way(edition: Element) -> List<Element> {
  [mirrored(edition), flipped(edition), kept(edition)]
}
