// Exports have fractions of a pixel. They're held as millionths, so that sums are exact, and are
// rounded only when two distances are compared.
import ./rounding_rules { least_half, pixel }

pub const one_pixel = 1_000_000

// Lengths that are meant to be equal can differ by less than a thousandth of a pixel, since a
// design tool's arithmetic isn't exact.
pub const noise = 999

// At this size, the widths of tens of thousands of boxes in one row still add up to an Int.
pub const max_pixels = 100_000_000

pub type Length = Int where 0 <= it <= max_pixels * one_pixel
pub type Offset = Int where -max_pixels * one_pixel <= it <= max_pixels * one_pixel

// Returns none if the number is out of range.
pub fn offset_from(pixels: F64) -> Offset? {
  Offset.of(try (pixels * F64(one_pixel)).round().to_int())
}

// Heights are never added up along a row, so they can do without their noise.
pub fn to_thousandths(distance: Offset) -> Offset { (distance + 500).floor_div(1000) * 1000 }

// Anything from 0.495 counts as a half, since an export's rounding errors could otherwise send 10.5
// up in one edition and down in the other.
const rounds_up_from = one_pixel * 495 / 1000

// Rounds to the nearest pixel, and rounds a half up.
pub fn whole(distance: Int) -> Int {
  claim least_half - pixel <= distance - result * pixel < least_half

  (distance + (one_pixel - rounds_up_from)).floor_div(one_pixel)
}

// Shared space can put a box between two pixels, and a layout may then choose either one. Going a
// full half each way would give a box that's at a whole pixel the next one too.
pub fn snapped(start: Int) -> List<Int> {
  almost_half = one_pixel * 49 / 100
  [whole(start - almost_half) * one_pixel, whole(start + almost_half) * one_pixel]
}

// Whether a box at this distance is at this place. A hair less than a pixel counts as a pixel,
// since reading an export's numbers can lose that much.
pub fn is_at(distance: Int, place: Int) -> Bool {
  claim if (distance - place).abs() < pixel / 4 { result }
  claim if (distance - place).abs() >= pixel - rounding_rules.noise { not result }
  claim if pixel / 4 <= (distance - place).abs() < pixel - rounding_rules.noise {
    result == (whole(distance) == whole(place))
  }

  apart = (distance - place).abs()
  apart < one_pixel / 4 or (whole(distance) == whole(place) and apart < one_pixel - noise)
}

// Rounds a distance for a report. If it's whole pixels from the place, apart from noise, it stays
// that far from it, however near to a half pixel they are.
pub fn whole_beside(distance: Int, place: Int) -> Int {
  claim if not rounding_rules.is_at(distance, place) {
    result != rounding_rules.nearest_pixel(place)
  }

  apart = whole(distance - place)
  if (distance - place - apart * one_pixel).abs() <= noise {
    whole(place) + apart
  } else {
    whole(distance)
  }
}

pub fn is_at_any(distance: Int, places: [Int]) -> Bool {
  claim result == any place in places { rounding_rules.is_at(distance, place) }

  places.any(place => is_at(distance, place))
}

pub proof fn a_pixel_is_never_rounded_away(a: Int, b: Int) {
  claim if a + pixel <= b { whole(a) < whole(b) }
}

expect [10.0, 10.4, 10.499, 10.5, -0.4, -0.5, -0.6].filter_map(it => whole(try offset_from(it)))
  == [10, 10, 11, 11, 0, 0, -1]

expect offset_from(33.33333333) == 33_333_333
expect offset_from(-0.25) == -250_000
expect offset_from(100_000_000.5) is none
