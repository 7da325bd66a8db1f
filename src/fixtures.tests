// Ranges and curves for other modules' tests, written as text.
import big { Integer }
import ./curve { Curve, Point }
import ./range { Range }
import ./real

pub const cp = "2 0.02, 5 0.35, 8 0.485, 13 0.22"

// Reads a number such as -0.5, or a range such as 1..2.
pub fn reals(text: Str) -> Range {
  (low, high) = text.cut_text("..")
  Range { low: signed(low), high: signed(high else low) }
}

fn signed(text: Str) -> Integer {
  if text.strip_prefix("-") is some(digits) { real.parse(digits).neg() } else { real.parse(text) }
}

pub fn curve_of(text: Str) -> Curve { Curve(points_of(text)) }

pub fn points_of(text: Str) -> List<Point> {
  text.split(',').map(point => {
    (x, some(y)) = point.trim().cut(' ') else panic("a point has an X and a Y")
    Point { x: reals(x), y: reals(y) }
  })
}
