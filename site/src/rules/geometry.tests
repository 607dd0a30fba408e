import ./fixtures { upright }

fn square(x: F64, y: F64, side: F64) -> List<Point> {
  [point(x, y), point(x + side, y), point(x + side, y + side), point(x, y + side)]
}

// A letter C, 30 by 30, whose arms are 10 thick and point to the right.
fn letter_c() -> List<Point> {
  corners = [(0, 0), (30, 0), (30, 10), (10, 10), (10, 20), (30, 20), (30, 30), (0, 30)]
  corners.map(((x, y)) => point(F64(x), F64(y)))
}

expect area(letter_c()) == 700.0
expect area([]) == 0.0
expect centroid(square(10.0, 20.0, 4.0)) == point(12.0, 22.0)
expect centroid([point(0.0, 0.0), point(9.0, 0.0), point(0.0, 6.0)]) == point(3.0, 2.0)

test "a line across both arms takes the arms, and not the gap between them" {
  expect area(part_in_front(letter_c(), upright(20.0))) == 200.0
  expect area(part_in_front(letter_c(), upright(20.0).flipped())) == 500.0
  expect crossings(letter_c(), upright(20.0)).size == 4
}

test "a line along an edge, or one that misses, leaves the shape whole" {
  expect area(part_in_front(letter_c(), upright(0.0))) == 700.0
  expect area(part_in_front(letter_c(), upright(0.0).flipped())) == 0.0
  expect part_in_front(letter_c(), upright(31.0)).is_empty()
}

test "the two sides of any line add up to the whole" (x: u8, y: u8, turn: u8) {
  line = Line { through: point(F64(x) / 8.0, F64(y) / 8.0), normal: heading(F64(turn)) }
  sides = area(part_in_front(letter_c(), line)) + area(part_in_front(letter_c(), line.flipped()))
  expect sides.is_near(700.0, 0.000001)
}

test "reach goes to the farthest edge" {
  expect reach(letter_c(), point(20.0, 5.0), point(0.0, 1.0)) == 25.0
  expect reach(letter_c(), point(20.0, 15.0), point(1.0, 0.0)) == 0.0
}

test "shapes overlap only where they share some space" {
  expect not overlap(letter_c(), square(15.0, 12.0, 6.0))
  expect overlap(letter_c(), square(15.0, 12.0, 9.0))
  expect overlap(letter_c(), square(2.0, 2.0, 3.0)) and overlap(square(2.0, 2.0, 3.0), letter_c())
}
