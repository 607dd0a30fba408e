// The sounds and glints that go with each thing that happens.
import ./art/galley
import ./art/sparks { Burst }
import ./rules/blob { Blob }
import ./rules/breakfast { Order }
import ./rules/cabin { Cut }
import ./rules/geometry { Line }
import ./rules/serving { Serving }
import ./sound

pub var bursts = List<Burst>()

pub fn advance(seconds: F64) { sparks.advance(edit @bursts, seconds) }

pub fn clear() { @bursts.clear() }

pub fn snap(cuts: [Cut], line: Line) {
  sound.snap(cuts.flat_map(cut => [cut.shares.behind, cut.shares.in_front]))
  for cut in cuts {
    on_the_line = cut.blob.center - line.normal * line.distance_to(cut.blob.center)
    add(Burst { center: on_the_line, radius: cut.blob.radius() + 30.0 })
  }
}

pub fn merge(blob: Blob) {
  sound.merge(blob.drops)
  add(Burst { center: blob.center, radius: blob.radius() + 50.0 })
}

pub fn land(orders: [Order], serving: Serving) {
  sound.verdict(serving.stars())
  for i, drink in serving.drinks {
    if drink.verdict() == :content {
      add(Burst { center: galley.cup_mouth(orders, i), radius: 110.0 })
    }
  }
}

fn add(burst: Burst) {
  if not Window.matches_media("(prefers-reduced-motion: reduce)") { @bursts.push(burst) }
}
