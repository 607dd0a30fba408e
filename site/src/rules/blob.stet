// One floating ball of juice: its outline, how it drifts, and how it splits and merges.
import json { Json }
import math { pi, tau }
import ./geometry {
  Line, Point, area, centroid, gap_between, heading, overlap, part_in_front, point, reach,
}
import ./shares { divide }
import ./wobble { Wobble }

// The space between the padded walls.
pub const cabin_width = 1000.0
pub const cabin_height = 560.0

pub const area_per_drop = 290.0
const corner_count = 96

// A blob flattens against a wall until its center is this fraction of its radius away.
const squash = 0.8

// The two pieces of a cut fly apart at this speed, and for a moment they can't join up again.
const parting_speed = 190.0
const parting_seconds = 1.2

// By then there has to be this gap between them, and it's kept until just after 2 seconds. Before
// then they may overlap by as much as `clearing_speed` would undo in the time that's left.
const clear_gap = 3.0
const clear_seconds = 2.1
const clearing_speed = 80.0

// Sliding out of its twin's way never takes a piece past this speed, so it doesn't seem to jump.
const gliding_speed = 300.0

// How long the air takes to undo about two thirds of a change in speed.
const drag_seconds = 0.6

pub type Drops = Size where it >= 1

// The cabin's fans keep every blob drifting at about `breeze`, in units a second.
pub data Air { breeze: F64, fizz: F64 = 1.0 }

// The two pieces of a cut have the same `cut_at`, which is where their parent was.
pub data Parting { cut_at: Point, seconds_ago: F64 = 0.0 }
pub Parting is Json

pub data Blob {
  drops: Drops,
  center: Point,
  velocity: Point,
  wobble: Wobble,
  // The cuts that any of its juice has been through in the last `clear_seconds`.
  partings: List<Parting> = [],
}

pub Blob is Json

// Whether a blob that was saved could have come from play. The push of every cut in a breakfast
// adds up to far less than this speed.
pub fn Blob.is_possible(self) -> Bool {
  is_in_cabin(@center)
    and @velocity.length() < 50.0 * parting_speed
    and @wobble.is_possible()
    and @partings.all(parting => 0.0 <= parting.seconds_ago < clear_seconds)
}

// The radius that it would have if it were round.
pub fn Blob.radius(self) -> F64 { (F64(@drops) * area_per_drop / pi).sqrt() }

// This one outline is what's drawn, what's cut and what touches other blobs.
pub fn Blob.outline(self) -> List<Point> {
  spokes = List.filled_by(corner_count, i => {
    angle = tau * F64(i) / F64(corner_count)
    heading(angle) * @wobble.stretch(angle)
  })

  // Juice can't be compressed, so what a wave or a wall takes away has to bulge out elsewhere.
  // Swelling pushes more of it against the wall, so in a corner this takes a few rounds.
  var scale = @radius()
  for _ in 0..6 {
    scale *= (F64(@drops) * area_per_drop / area(between_walls(@center, spokes, scale))).sqrt()
  }

  between_walls(@center, spokes, scale)
}

fn between_walls(center: Point, spokes: [Point], scale: F64) -> List<Point> {
  spokes.map(spoke => inside_cabin(center + spoke * scale, 0.0))
}

pub fn inside_cabin(place: Point, margin: F64) -> Point {
  point(place.x.clamp(margin, cabin_width - margin), place.y.clamp(margin, cabin_height - margin))
}

// This allows for rounding.
pub fn is_in_cabin(place: Point) -> Bool { (inside_cabin(place, 0.0) - place).length() < 1.0 }

pub fn Blob.advance(edit self, seconds: F64, air: Air) {
  claim @drops == old @drops

  // Only time runs a cut's clock down, whatever walls the blob meets.
  claim identical(@partings, aged(old @partings, seconds))

  @wobble.advance(seconds, @drops, air.fizz)
  cruising = (@velocity.normalize() else point(1.0, 0.0)) * air.breeze
  @velocity = cruising.mix(@velocity, (-seconds / drag_seconds).exp())
  @center += @velocity * seconds
  @rebound()
  for edit parting in @partings { parting.seconds_ago += seconds }
  @partings.retain(parting => parting.seconds_ago < clear_seconds)
}

pub spec fn aged(partings: [Parting], seconds: F64) -> [Parting] {
  partings
    .map(cut => Parting { ..cut, seconds_ago: cut.seconds_ago + seconds })
    .filter(cut => cut.seconds_ago < 2.1)
}

fn Blob.rebound(edit self) {
  margin = @radius() * squash
  if @center.x < margin { @velocity.x = @velocity.x.abs() }
  if @center.y < margin { @velocity.y = @velocity.y.abs() }
  if @center.x > cabin_width - margin { @velocity.x = -@velocity.x.abs() }
  if @center.y > cabin_height - margin { @velocity.y = -@velocity.y.abs() }
  @center = inside_cabin(@center, margin / 2.0)
}

// Returns the pieces behind the line and in front of it, or none if either would have no drop.
pub fn Blob.split(self, line: Line) -> (Blob, Blob)? {
  spec fair = divide(@drops, @outline(), line)
  claim (result is none) == (fair.behind == 0 or fair.in_front == 0)
  claim if result is some((a, b)) { a.drops == fair.behind and b.drops == fair.in_front }
  claim if result is some((a, b)) { a.drops + b.drops == @drops }

  // Each share is left on the side that it was measured on.
  claim if result is some((a, b)) {
    identical(a.center, centroid(part_in_front(@outline(), line.flipped())))
      and identical(b.center, centroid(part_in_front(@outline(), line)))
  }

  claim if result is some((a, b)) {
    a.partings.last()?.seconds_ago == 0.0 and identical(a.partings, b.partings)
  }

  claim if result is some((a, b)) { keeps_apart_like(a, self) and keeps_apart_like(b, self) }

  shares = divide(@drops, @outline(), line)
  behind = try Drops.of(shares.behind)
  in_front = try Drops.of(shares.in_front)
  (@piece(behind, line.flipped()), @piece(in_front, line))
}

// A piece starts in the shape that it was cut in. The lighter one gets more of the push.
fn Blob.piece(self, drops: Drops, side: Line) -> Blob {
  part = part_in_front(@outline(), side)
  center = centroid(part)
  Blob {
    drops,
    center,
    velocity: @velocity + side.normal * (parting_speed * (1.0 - F64(drops) / F64(@drops))),
    wobble: Wobble.resembling(angle => reach(part, center, heading(angle))),
    partings: @partings + [Parting { cut_at: @center }],
  }
}

// A wall can send a piece back after its twin, and a big lobe can swing out at it. So if the two
// aren't coming clear in time, the cut's push is renewed. Otherwise this does nothing.
pub fn Blob.make_way_for(edit self, other: Blob, seconds: F64) {
  claim @drops == old @drops and identical(@partings, old @partings)

  // If they've been on opposite sides of several cuts, it's the latest that counts.
  age = @partings.filter(parting => other.partings.has(parting)).map(cut => cut.seconds_ago).min()
    else return
  away = (@center - other.center).normalize() else return
  wanted_gap = clear_gap - clearing_speed * max(parting_seconds - age, 0.0)
  lag = wanted_gap - gap_between(other.outline(), @outline(), away)
  if lag <= 0.0 { return }

  // A push only helps from the next frame on, so it slides as well.
  @center += away * min(lag, max(gliding_speed - @velocity.length(), 0.0) * seconds)

  // Each does its half whatever it weighs, since a light one may be trapped against a wall.
  @velocity += away * max(parting_speed / 2.0 - @velocity.dot(away), 0.0)
  @rebound()
}

// Whether the two have juice from opposite sides of a cut that's still coming apart.
fn Blob.is_parting_from(self, other: Blob) -> Bool {
  claim result == any cut in @partings { cut.seconds_ago < 1.2 and other.partings.has(cut) }

  @partings.any(parting => parting.seconds_ago < parting_seconds and other.partings.has(parting))
}

// Juice stays apart from the other side of a cut, whichever blob it goes on to be in.
spec fn keeps_apart_like(heir: Blob, source: Blob) -> Bool {
  every other: Blob {
    if source.is_parting_from(other) { heir.is_parting_from(other) }
  }
}

pub fn Blob.meets(self, other: Blob) -> Bool {
  // Nothing merges across a gap.
  claim if result { overlap(@outline(), other.outline()) }
  claim if @is_parting_from(other) { not result }

  if @is_parting_from(other) { return false }

  // Comparing outlines is slow.
  is_near = (@center - other.center).length() <= @farthest_reach() + other.farthest_reach()
  is_near and overlap(@outline(), other.outline())
}

// No lobe reaches twice as far as the radius, unless a wall squeezes it out. Then it's measured.
fn Blob.farthest_reach(self) -> F64 {
  room = min(min(@center.x, cabin_width - @center.x), min(@center.y, cabin_height - @center.y))
  if room >= @radius() { return 2.0 * @radius() }
  var farthest = 0.0
  for corner in @outline() { farthest = max(farthest, (corner - @center).length()) }
  farthest
}

// The new blob keeps the pair's momentum, and starts in the shape that they made together.
pub fn Blob.merged_with(self, other: Blob) -> Blob {
  claim result.drops == @drops + other.drops
  claim keeps_apart_like(result, self) and keeps_apart_like(result, other)

  drops = @drops + other.drops
  weight = F64(other.drops) / F64(drops)
  center = @center.mix(other.center, weight)
  (mine, theirs) = (@outline(), other.outline())
  wobble = Wobble.resembling(angle => {
    max(reach(mine, center, heading(angle)), reach(theirs, center, heading(angle)))
  })

  velocity = @velocity.mix(other.velocity, weight)
  Blob { drops, center, velocity, wobble, partings: @partings + other.partings }
}
