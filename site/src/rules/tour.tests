import ./breakfast { menu }
import ./fixtures { amounts }
import ./ledger { rations }
import ./serving { plain_serving, serve }
import ./thread { Rigging }

fn serve_morning(edit tour: Tour, portions: [Size], snips_left: Size = 0) -> Serving {
  today = tour.breakfast()
  serving = serve(portions, today.cups(), today.owed)
  tour.record(serving, snips_left)
  serving
}

// The cups, what's owed, the drops afloat and the snips.
fn figures(tour: Tour) -> (List<Size>, List<Int>?, Int, Int) {
  today = tour.breakfast()
  (today.cups(), today.owed, today.set_out().total_drops, today.set_out().snips_left)
}

// Every earlier morning is served exactly.
fn tour_on(morning: Int, seed: Int = 1) -> Tour {
  var tour = Tour(seed)
  while tour.morning() < morning { _ = serve_morning(edit tour, tour.breakfast().cups()) }
  tour
}

fn after_first_morning() -> Tour {
  var tour = Tour(1)
  _ = serve_morning(edit tour, [25, 27, 38], snips_left: 1)
  tour
}

test "tomorrow's cups make up for today's drinks" {
  var tour = Tour(1)
  expect figures(tour) == ([30, 24, 36], [0, 0, 0], 90, 3)
  serving = serve_morning(edit tour, [25, 27, 38], snips_left: 1)
  expect amounts(serving) == [27, 25, 38] and serving.stars() == 2 and serving.error == 6
  expect figures(tour) == ([33, 23, 34], [3, -1, -2], 90, 4)
}

test "unspent snips carry over, with one more for three stars, up to three" {
  var tour = after_first_morning()
  expect serve_morning(edit tour, [33, 23, 34], snips_left: 2).stars() == 3
  expect tour.carried_snips == 3 and figures(tour) == ([30, 24, 36, 32], [0, 0, 0, 0], 122, 7)
  _ = serve_morning(edit tour, [30, 24, 36, 32], snips_left: 4)
  expect tour.carried_snips == 3 and tour.breakfast().snips == 7
  expect tour.breakfast().rigging == :spinning
}

test "seconds count in the ledger, even if they overfill the cup" {
  var tour = Tour(1)
  serving = serve_morning(edit tour, [28, 22, 34, 6])
  expect amounts(serving) == [34, 22, 34] and serving.stars() == 3 and serving.error == 8
  expect figures(tour) == ([26, 26, 38], [-4, 2, 2], 90, 4)
}

test "seconds can save a tour from a mutiny" {
  var tour = Tour(1)
  expect serve_morning(edit tour, [30, 14, 36, 10]).stars() == 3
  expect figures(tour) == ([30, 24, 36], [0, 0, 0], 90, 4)
}

test "leftovers count for nobody" {
  var tour = Tour(1)
  serving = serve_morning(edit tour, [28, 22, 34, 4, 2])
  expect serving.leftovers == [2] and serving.stars() == 3 and serving.error == 8
  expect figures(tour) == ([28, 26, 38], [-2, 2, 2], 92, 4)
}

test "between equal cups, whoever is owed more is served first" {
  var tour = Tour(1)
  expect serve_morning(edit tour, [30, 18, 42]).stars() == 1
  expect figures(tour) == ([30, 30, 30], [0, 6, -6], 90, 3)
  expect amounts(serve_morning(edit tour, [28, 30, 32])) == [30, 32, 28]
  expect tour.breakfast().cups() == [30, 22, 38, 32]
}

test "a cup is never under 5 drops, and the ledger remembers the rest" {
  var tour = tour_on(9)
  expect tour.breakfast().cups() == [30, 24, 36, 32, 18, 10]
  expect serve_morning(edit tour, [28, 22, 34, 32, 17, 17]).stars() == 3
  expect figures(tour) == ([32, 26, 38, 32, 19, 5], [2, 2, 2, 0, 1, -7], 152, 7)
  _ = serve_morning(edit tour, [32, 26, 38, 32, 19, 5])
  expect figures(tour) == ([30, 24, 36, 32, 18, 8], [0, 0, 0, 0, 0, -2], 148, 7)
}

test "a morning with no star is a mutiny, whose drinks still count" {
  var tour = after_first_morning()
  expect serve_morning(edit tour, [23, 23, 44]).drinks[0].shortfall() == 10
  expect tour.ending == :mutiny and tour.score == TourScore { mornings: 1, stars: 2 }
  totals = tour.ledger.accounts.map(it => (it.drunk, rations(it.member, tour.ledger.mornings)))
  expect totals[..3] == [(50, 60), (48, 48), (82, 72)]
}

test "the best tour has the most mornings, and then the most stars" {
  (before, after) = each(((1, 1), (1, 2)), ((1, 3), (1, 3)), ((2, 2), (2, 2)), ((0, 0), (1, 2)))
  var best = TourScore { mornings: before.0, stars: before.1 }
  best.keep_better(TourScore { mornings: 1, stars: 2 })
  expect (best.mornings, best.stars) == after
}

test "the crew grow on mornings 3, 6 and 9, and the briefing names the newcomer" {
  mornings = List.filled_by(12, i => tour_on(i + 1).breakfast())
  expect mornings.map(today => today.orders.size) == [3, 3, 4, 4, 4, 5, 5, 5, 6, 6, 6, 6]
  expect mornings
      .filter(today => today.briefing.contains("joins"))
      .map(today => "{today.title}: {today.briefing}")
    == [
      "Morning 3: Lars joins the crew, with a ration of 32 drops.",
      "Morning 6: Priya joins the crew, with a ration of 18 drops.",
      "Morning 9: Comet joins the crew, with a ration of 10 drops.",
    ]
}

test "the loop spins on every fourth morning" {
  riggings = List.filled_by(8, i => tour_on(i + 1).breakfast().rigging)
  expect riggings == [Rigging.loose, :loose, :loose, :spinning, :loose, :loose, :loose, :spinning]
}

test "the fans and the fizz rise evenly until morning 15" {
  airs = List.filled_by(20, i => tour_on(i + 1).breakfast().air)
  expect airs[0] == menu[0].air
  expect airs[14..].all(air => air == Air { breeze: menu[6].air.breeze, fizz: menu[5].air.fizz })
  for i in 0..14 {
    expect (airs[i + 1].breeze - airs[i].breeze).is_near(34.0 / 14.0, 0.000001)
    expect (airs[i + 1].fizz - airs[i].fizz).is_near(1.0 / 14.0, 0.000001)
  }
}

test "the juice's course differs by morning and by tour" {
  courses = [(1, 1), (2, 1), (3, 1), (1, 2), (2, 2)].map(((morning, seed)) => {
    tour_on(morning, seed: seed).breakfast().course.to_fixed(6)
  })

  expect Set.of(courses).size == 5
}

type Slip = Int where 0 <= it <= 11

// The model keeps only what each astronaut has drunk, and works out the rest afresh each morning.
test "a tour follows a plain model" (slips: List<(Slip, Slip, Slip, List<(Slip, Slip)>)>) {
  set_time_limit(120s)
  var tour = Tour(1), drunk = [0; 6], carried = 0, stars = 0
  for served, (from, to, drops, shavings) in slips {
    crew = [(30, 1), (24, 1), (36, 1), (32, 3), (18, 6), (10, 9)].filter(
      ((_, first)) => first <= served + 1
    )
    owed = List.filled_by(crew.size, i => crew[i].0 * (served + 1 - crew[i].1) - drunk[i])
    cups = List.filled_by(crew.size, i => Size(max(crew[i].0 + owed[i], 5)))
    expect figures(tour) == (cups, owed, cups.sum(), crew.size + carried)

    var portions = copy cups
    moved = min(drops, portions[from % crew.size])
    portions[from % crew.size] -= moved
    portions[to % crew.size] += moved
    for (at, shaved) in shavings[..min(shavings.size, 3)] {
      if not 0 < shaved < portions[at % crew.size] { continue }
      portions[at % crew.size] -= shaved
      portions.push(shaved)
    }

    portions.retain(portion => portion > 0)
    snips_left = to % 4
    _ = serve_morning(edit tour, portions, snips_left: snips_left)

    (got, _) = plain_serving(portions, cups, owed)
    var worst = 0
    for i, drink in got {
      drunk[i] += drink
      worst = max(worst, if drink == 0 { 99 } else { cups[i] - drink })
    }

    earned = [9, 5, 2].count(limit => worst <= limit)
    stars += earned
    carried = min(snips_left + earned / 3, 3)
    expect tour.ledger.accounts[..crew.size].map(account => account.drunk) == drunk[..crew.size]
    expect tour.score.stars == stars and tour.score.mornings == served + min(earned, 1)
    expect (tour.ending == :mutiny) == (earned == 0)
    if earned == 0 { return }
  }
}
