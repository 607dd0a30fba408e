import ./geometry { Point, overlap }
import ./serving { serve }
import ./tour { Tour }

expect Set.of(menu.filter_map(breakfast => breakfast.id)).size == menu.size

test "there are eight breakfasts, and the loop can be led from the third on" {
  can_lead = menu.map(breakfast => breakfast.set_out().thread.rigging != :clipped)
  expect can_lead == [false, false, true, true, true, true, true, true]
}

// Plays as a patient person might. It shares the cups between the two sides of each cut, sweeps the
// loop over the blob, and snips when that's within a drop. It gives up if two pieces merge.
fn stars_for_careful_play(breakfast: Breakfast, sweep_rate: F64) -> Int {
  var cabin = breakfast.set_out()
  var plans: List<List<Size>> = [breakfast.cups()]
  for frame in 0..30 * 40 {
    next = plans.find_where(cups => cups.size > 1) else break
    blob = cabin.blobs[next]
    sweep = (F64(frame) * sweep_rate).sin() * blob.radius() * 0.6
    cabin.lead_loop_to(blob.center + cabin.thread.line().normal * sweep)
    if not cabin.advance(1.0 / 30.0).is_empty() { return 0 }
    [cut] = cabin.cuts_on_offer() else continue
    half = plans[next].size / 2
    (behind, in_front): (List<Size>, List<Size>) = (plans[next][..half], plans[next][half..])
    if cut.blob == cabin.blobs[next] and (Int(cut.shares.behind) - behind.sum()).abs() <= 1 {
      cabin.snip()
      plans[next] = in_front
      plans.insert(next, behind)
    }
  }

  serve(cabin.portions(), breakfast.cups()).stars()
}

// Whether careful play earns three stars within ten tries.
fn can_be_won(breakfast: Breakfast) -> Bool {
  sweep_rates = List.filled_by(10, i => 0.03 + 0.006 * F64(i))
  sweep_rates.any(rate => stars_for_careful_play(breakfast, rate) == 3)
}

test "every breakfast on the menu can be served for three stars" {
  expect can_be_won(menu[each(0..menu.size)])
}

test "a mystery order can be served for three stars" (seed: Int) {
  set_time_limit(120s)
  expect can_be_won(mystery(seed))
}

// A few hundred seeds would seldom give one of these.
test "the most extreme mystery orders can be served for three stars" {
  set_time_limit(120s)
  drawn = List.filled_by(5000, seed => mystery(seed))
  rigging = each(Rigging.loose, Rigging.spinning)
  rigged = drawn.filter(breakfast => breakfast.rigging == rigging)
  extremes = [
    rigged.max_by(breakfast => breakfast.cups().sum()),
    rigged.min_by(breakfast => breakfast.cups().sum()),
    rigged.max_by(breakfast => (breakfast.orders.size, breakfast.cups().sum())),
    rigged.max_by(
      breakfast => (
        breakfast.orders.size,
        (breakfast.air.breeze * breakfast.air.fizz).to_int_clamped(),
      )
    ),
  ]
  for extreme in extremes { expect extreme is some(breakfast) and can_be_won(breakfast) }
}

// Nobody is ever owed more than 9, so that makes the most juice that a morning can have.
test "a tour's mornings can be served for three stars, even with everyone owed 9" {
  set_time_limit(120s)
  var tour = Tour(each(1, 2))
  morning = each(1, 4, 9, 12, 15, 16)
  owed: Size = each(0, 9)
  while tour.morning() < morning {
    cups = tour.breakfast().cups()
    short_by: Size = if tour.morning() == morning - 1 { owed } else { 0 }
    tour.record(serve(cups.map(drops => Size(drops - short_by)), cups), 0)
  }

  expect can_be_won(tour.breakfast())
}

test "the simulated player can't win without enough snips" {
  breakfast = mystery(1)
  expect not can_be_won(Breakfast { ..breakfast, snips: breakfast.orders.size - 2 })
}

test "a mystery order has a snip for each cup, no twins, and juice that fits the loop" (seed: Int) {
  breakfast = mystery(seed)
  expect 3 <= breakfast.orders.size <= 5 and breakfast.snips >= breakfast.orders.size
  expect Set.of(breakfast.orders.map(order => order.member)).size == breakfast.orders.size
  expect breakfast.set_out().total_drops <= 170
}

// Plays Unclipped with the loop led to one place, and snips after this many frames.
fn cut_at_unclipped(place: Point, frames: Int) -> Cabin {
  var cabin = menu[2].set_out()
  cabin.lead_loop_to(place)
  play(edit cabin, frames)
  cabin.snip()
  cabin
}

fn play(edit cabin: Cabin, frames: Int) {
  for _ in 0..frames { _ = cabin.advance(0.05) }
}

test "a cut by the right wall comes apart, and stays cut" {
  var cabin = cut_at_unclipped(point(893.0, 380.0), 375)
  expect cabin.portions() == [60, 60]
  play(edit cabin, 24)
  expect cabin.blobs is [left, right] and not overlap(left.outline(), right.outline())
  play(edit cabin, 16)
  expect cabin.portions() == [60, 60] and cabin.snips_left == 2
}

test "a cut by the left wall stays cut while a piece rebounds" {
  var cabin = cut_at_unclipped(point(100.0, 357.0), 915)
  for _ in 0..=40 {
    expect cabin.portions() == [58, 62]
    play(edit cabin, 1)
  }
}

test "no cut is undone within 2 seconds, whenever it's made in the first 50 of a breakfast" {
  set_time_limit(120s)
  var cabin = menu[each(2..8)].set_out()
  offset = each(0.0, -30.0, 30.0, -60.0, 60.0)
  var cuts = 0, undone = 0
  for frame in 1..=1005 {
    cabin.lead_loop_to(cabin.blobs[0].center + cabin.thread.line().normal * offset)
    play(edit cabin, 1)
    if frame < 10 or frame % 5 != 0 { continue }
    var cut = copy cabin
    cut.snip()
    if cut.portions() is not [(10..), (10..)] { continue }
    play(edit cut, 40)
    cuts += 1
    if cut.blobs.size != 2 { undone += 1 }
  }

  expect undone == 0
  expect if offset == 0.0 { cuts == 200 } else { cuts >= 100 }
}
