// Points, lines and outlines. An outline is the corners of a polygon, in order. As on a canvas, y
// grows downward, and an angle turns clockwise from the right.
import vectors { Vec2 }

pub type Point = Vec2<F64>

pub fn point(x: F64, y: F64) -> Point { Vec2 { x, y } }

// A step of length 1.
pub fn heading(angle: F64) -> Point { point(angle.cos(), angle.sin()) }

// A straight line without ends. `normal` has length 1, and points to the line's front.
pub data Line { through: Point, normal: Point }

// This is negative behind the line.
pub fn Line.distance_to(self, place: Point) -> F64 { (place - @through).dot(@normal) }

pub fn Line.flipped(self) -> Line { Line { through: @through, normal: @normal * -1.0 } }

// Where the edge from `a` to `b` passes from one side of the line to the other, if it does.
fn Line.crossing(self, a: Point, b: Point) -> Point? {
  (from, to) = (@distance_to(a), @distance_to(b))
  if (from > 0.0) == (to > 0.0) { none } else { a.mix(b, from / (from - to)) }
}

fn corner_after(outline: [Point], i: Int) -> Point { outline[(i + 1) % outline.size] }

pub fn crossings(outline: [Point], line: Line) -> List<Point> {
  var found = List<Point>()
  for i, corner in outline {
    if line.crossing(corner, corner_after(outline, i)) is some(place) { found.push(place) }
  }

  found
}

// The part of an outline that's in front of the line. If that's two separate lobes, they stay
// joined by an edge along the line, which adds no area.
pub fn part_in_front(outline: [Point], line: Line) -> List<Point> {
  var part = List<Point>()
  for i, corner in outline {
    if line.distance_to(corner) > 0.0 { part.push(corner) }
    if line.crossing(corner, corner_after(outline, i)) is some(place) { part.push(place) }
  }

  part
}

pub fn area(outline: [Point]) -> F64 {
  var doubled = 0.0
  for i, corner in outline { doubled += corner.cross(corner_after(outline, i)) }
  doubled.abs() / 2.0
}

// The point on which the shape would balance. The outline has to have some area.
pub fn centroid(outline: [Point]) -> Point {
  var moment = point(0.0, 0.0), total = 0.0
  for i, corner in outline {
    next = corner_after(outline, i)
    moment += (corner + next) * corner.cross(next)
    total += corner.cross(next)
  }

  moment / (3.0 * total)
}

// How far the outline extends from `origin` in a direction, or 0 if it doesn't lie that way.
pub fn reach(outline: [Point], origin: Point, direction: Point) -> F64 {
  var farthest = 0.0
  for place in crossings(outline, Line { through: origin, normal: direction.perpendicular() }) {
    farthest = max(farthest, (place - origin).dot(direction))
  }

  farthest
}

pub fn encloses(outline: [Point], place: Point) -> Bool {
  level = Line { through: place, normal: point(0.0, 1.0) }
  crossings(outline, level).count(crossing => crossing.x > place.x) % 2 == 1
}

pub fn overlap(a: [Point], b: [Point]) -> Bool {
  a.any(corner => encloses(b, corner)) or b.any(corner => encloses(a, corner))
}

// The empty distance from one outline to another that lies this way from it. It's negative if
// their extents in that direction overlap.
pub fn gap_between(from: [Point], to: [Point], direction: Point) -> F64 {
  var end = -F64.infinity(), start = F64.infinity()
  for corner in from { end = max(end, corner.dot(direction)) }
  for corner in to { start = min(start, corner.dot(direction)) }
  start - end
}
