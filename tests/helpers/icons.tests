// Letters and icons, many of which are hard to morph without shriveling.
import morph { Point }
import ./outlines { arrow, horseshoe, points, polygon, rectangle, star }

pub type IconNumber = Int where 0 <= it < 17

// They all run counterclockwise.
pub fn icons() -> List<List<Point>> {
  [
    letter_m(),
    letter_s(),
    drawing("00 60 62 22 24 54 55 25 27 67 69 09"),              // E
    drawing("00 60 62 22 29 09"),                                // L
    drawing("30 50 57 87 89 09 07 37"),                          // T
    drawing("00 70 79 69 61 11 19 09"),                          // U
    drawing("00 80 82 32 87 89 09 07 57 02"),                    // Z
    drawing("00 90 99 09 02 72 77 37 36 66 63 13 18 88 81 01"),  // A spiral
    drawing("30 60 63 93 96 66 69 39 36 06 03 33"),              // A plus
    drawing("31 97 79 35 26 04"),                                // A check mark
    arrow(),
    star(5),
    star(12),
    polygon(3),
    polygon(24),
    rectangle(8, 1),
    horseshoe(4.6),
  ]
}

pub fn letter_m() -> List<Point> { drawing("00 20 25 42 65 60 80 88 68 45 28 08") }

pub fn letter_s() -> List<Point> { drawing("00 60 65 25 27 67 69 09 03 43 42 02") }

// Each pair of digits is a corner's x and y.
fn drawing(corners: Str) -> List<Point> {
  points(corners.words().map(word => (Int(word[0] - '0'), Int(word[1] - '0'))))
}
