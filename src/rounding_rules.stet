// How README.md and NOTES.md round and compare distances, as terms for claims. The numbers repeat
// those in pixels.stet on purpose, so that a slip in one of those breaks a proof.

// Distances are held in millionths of a pixel.
pub const pixel = 1_000_000

// A design tool's arithmetic isn't exact, so less than a thousandth of a pixel is no difference.
pub const noise = pixel / 1000 - 1

// A half rounds up, and anything from 0.495 counts as a half.
pub const least_half = pixel * 495 / 1000

// Rounding from this far to each side of a distance finds the two pixels that it's between. With a
// full half, a distance that's at a whole pixel would reach the next one too.
const almost_half = pixel * 49 / 100

pub spec fn nearest_pixel(distance: Int) -> Int { (distance + pixel - least_half).floor_div(pixel) }

// The distance is less than a quarter of a pixel from the place, or else rounds to the same pixel
// and isn't nearly a pixel from it.
pub spec fn is_at(distance: Int, place: Int) -> Bool {
  (quarter, nearly_one) = (pixel / 4, pixel - noise)
  -quarter < distance - place < quarter
    or (nearest_pixel(distance) == nearest_pixel(place)
      and -nearly_one < distance - place < nearly_one)
}

// The place is one of the two pixels that the distance is between, or else the one that it's at.
pub spec fn is_beside(place: Int, distance: Int) -> Bool {
  place == nearest_pixel(distance - almost_half) * pixel
    or place == nearest_pixel(distance + almost_half) * pixel
}
