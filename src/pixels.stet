// Exports have fractions of a pixel. They're held as thousandths, so that sums are exact, and are
// rounded only when two distances are compared.

pub const one_pixel = 1000

// At this size, the widths of all the boxes that fit in one export still add up to an Int.
pub const max_pixels = 100_000_000

pub type Length = Int where 0 <= it <= max_pixels * one_pixel
pub type Offset = Int where -max_pixels * one_pixel <= it <= max_pixels * one_pixel

// Returns none if the number is out of range.
pub fn offset_from(pixels: F64) -> Offset? {
  Offset.of(try (pixels * F64(one_pixel)).round().to_int())
}

// Rounds to the nearest pixel, and rounds a half up. Anything from 0.495 counts as a half, since an
// export's rounding errors could otherwise send 10.5 up in one edition and down in the other.
pub fn whole(distance: Int) -> Int {
  claim -505 <= distance - result * 1000 < 495

  (distance + 505).floor_div(one_pixel)
}

pub proof fn a_pixel_is_never_rounded_away(a: Int, b: Int) {
  claim if a + 1000 <= b { whole(a) < whole(b) }
}

expect [10_000, 10_400, 10_499, 10_500, -400, -500, -600].map(whole) == [10, 10, 11, 11, 0, 0, -1]
expect offset_from(33.333333) == 33_333
expect offset_from(-0.25) == -250
expect offset_from(100_000_000.5) is none
