// Turns the two sides of a cut into whole drops.
import ./geometry { Line, Point, area, part_in_front }

pub data Shares { behind: Size, in_front: Size }

// Areas are measured in hundredths of a square unit, so that the rounding is done on whole numbers,
// where it can be proved.
pub fn measure(outline: [Point], line: Line) -> Size {
  Size((area(part_in_front(outline, line)) * 100.0).round().to_int_clamped(0, 1 << 40))
}

// Each side gets its share of the drops by area, to the nearest drop.
pub fn divide(drops: Size, outline: [Point], line: Line) -> Shares {
  spec behind = measure(outline, line.flipped())
  spec in_front = measure(outline, line)
  claim result.behind + result.in_front == drops
  claim is_nearest_share(result.behind, drops, behind, behind + in_front)
  claim is_nearest_share(result.in_front, drops, in_front, behind + in_front)

  divide_by_area(drops, measure(outline, line.flipped()), measure(outline, line))
}

// Whether `share` is within half a drop of `drops * part / whole`.
pub spec fn is_nearest_share(share: Int, drops: Int, part: Int, whole: Int) -> Bool {
  2 * (share * whole - drops * part).abs() <= whole
}

fn divide_by_area(drops: Size, behind: Size, in_front: Size) -> Shares {
  // A cut never gives the side that looks smaller more juice.
  claim if behind < in_front { result.behind <= result.in_front }
  claim if in_front < behind { result.in_front <= result.behind }

  whole = Int(behind) + in_front
  if whole == 0 { return Shares { behind: drops, in_front: 0 } }
  share = Size((2 * Int(drops) * behind + whole) / (2 * whole))
  Shares { behind: share, in_front: drops - share }
}
