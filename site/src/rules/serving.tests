import random
import ./fixtures { amounts }

test "each cup gets the portion that suits it" {
  serving = serve([83, 37], [40, 80])
  expect amounts(serving) == [37, 83]
  expect serving.leftovers.is_empty() and serving.error == 6
  expect serving.drinks.map(drink => drink.shortfall()) == [3, 0]
}

test "with too few portions, the smallest cup stays empty" {
  serving = serve([55, 65], [50, 10, 60])
  expect amounts(serving) == [55, 0, 65]
  expect serving.error == 20
}

test "before seconds, the smallest portions are left over and count as error" {
  serving = serve_firsts([3, 58, 2, 57], [60, 60])
  expect amounts(serving).sorted() == [57, 58]
  expect serving.leftovers.sorted() == [2, 3]
  expect serving.error == 10
}

test "before seconds, the smallest portion is the spare one, even if it would just fill a cup" {
  firsts = serve_firsts([50, 30, 28, 12], [66, 42, 12])
  expect amounts(firsts) == [50, 30, 28] and firsts.leftovers == [12] and firsts.error == 56
}

fn every_order(portions: [Size]) -> List<List<Size>> {
  if portions.size < 2 { return [portions] }
  var orders = List<List<Size>>()
  for i, last in portions {
    for rest in every_order(portions[..i] + portions[i + 1..]) { orders.push(rest + [last]) }
  }

  orders
}

// The drinks, the seconds, the drops that are left over and the error, however the portions float.
fn outcome(
  portions: [Size],
  cups: [Size],
  owed: [Int]? = none,
) -> (List<Size>, Helping?, Int, Int) {
  outcomes = every_order(portions).map(order => {
    serving = serve(order, cups, owed)
    (amounts(serving), serving.second_helping, serving.leftovers.sum(), serving.error)
  })

  expect outcomes.all(other => other == outcomes[0])
  outcomes[0]
}

fn seconds(cup: Int, drops: Size) -> Helping? { Helping { cup, drops } }

test "a spare portion makes up what's short" {
  expect outcome([60, 48, 12], [60, 60]) == ([60, 60], seconds(1, 12), 0, 0)
  expect outcome([56, 42, 12, 10], [66, 12, 42]) == ([66, 12, 42], seconds(0, 10), 0, 0)
  expect outcome([66, 42, 11, 1], [66, 12, 42]) == ([66, 12, 42], seconds(1, 1), 0, 0)
}

test "any two portions may share a cup, and the smaller is the seconds" {
  expect outcome([30, 24, 18, 18], [30, 24, 36]) == ([30, 24, 36], seconds(2, 18), 0, 0)
  expect outcome([30, 24, 18, 16, 2], [30, 24, 36]) == ([30, 24, 34], seconds(2, 16), 2, 4)
  expect outcome([42, 20, 14, 14], [30, 24, 36]) == ([28, 20, 42], seconds(0, 14), 0, 12)
  expect outcome([42, 33, 33, 12], [66, 12, 42]) == ([66, 12, 42], seconds(0, 33), 0, 0)
  expect outcome([50, 30, 28, 12], [66, 12, 42]) == ([58, 12, 50], seconds(0, 28), 0, 16)
}

test "the least error wins, even if it costs a star" {
  expect outcome([57, 34, 28, 1], [66, 12, 42]) == ([62, 1, 57], seconds(0, 28), 0, 30)
  expect serve([57, 34, 28, 1], [66, 12, 42]).stars() == 0
}

test "between equal errors, whoever comes off worst is as little short as can be" {
  expect outcome([43, 22, 18, 7], [30, 24, 36]) == ([25, 22, 43], seconds(0, 7), 0, 14)
  expect serve([43, 22, 18, 7], [30, 24, 36]).stars() == 2
}

test "other ties favour whoever is owed more, then the bigger cup, and then the left" {
  expect outcome([33, 31, 20, 20], [24, 30, 36], [3, 0, 0]).0 == [33, 31, 40]
  expect outcome([33, 31, 20, 20], [24, 30, 36], [0, 3, 0]).0 == [31, 33, 40]
  expect outcome([33, 31, 20, 20], [24, 30, 36]).0 == [31, 33, 40]
  expect outcome([33, 31, 20, 20], [30, 30, 36]).0 == [33, 31, 40]

  // The drinks are the same, whoever has the seconds.
  expect outcome([36, 18, 18, 10], [36, 36, 10], [0, 3, 0]) == ([36, 36, 10], seconds(1, 18), 0, 0)
  expect outcome([36, 18, 18, 10], [36, 36, 10]) == ([36, 36, 10], seconds(0, 18), 0, 0)
}

test "there's one helping of seconds, and other spare portions are left over" {
  expect outcome([40, 39, 33, 6, 2], [40, 40, 40]) == ([40, 39, 39], seconds(2, 6), 2, 4)
  expect serve([40, 39, 33, 6, 2], [40, 40, 40]).stars() == 3
  expect outcome([30, 30, 30, 30], [60, 60]) == ([60, 30], seconds(0, 30), 30, 60)
}

test "with no spare portion, nobody has seconds" {
  serving = serve([44, 40, 36], [40, 40, 40])
  expect serving.second_helping is none and serving.stars() == 2 and serving.error == 8
  expect amounts(serve([36, 44, 40], [40, 40, 40])) == [36, 44, 40]
}

test "seconds never leave a cup empty, even for a smaller error" {
  expect outcome([42, 39, 39], [66, 12, 42]) == ([42, 39, 39], none, 0, 54)
  expect serve([42, 39, 39], [66, 12, 42]).stars() == 0
}

const full_house: List<Size> = [30, 20, 20, 10, 40, 20]

test "a full house with two portions to spare is served the same, however they float" {
  set_time_limit(120s)
  portions: List<Size> = [40, 20, 20, 19, 16, 14, 9, 2]
  expect outcome(portions, full_house) == ([30, 20, 20, 9, 40, 19], seconds(0, 14), 2, 4)
  expect serve(portions, full_house).stars() == 3
}

test "off a tour and with no spare portion, the order afloat decides between equal cups" {
  (afloat, drinks): (List<Size>, List<Size>) = each(
    ([30, 18, 22, 9, 41, 20], [30, 18, 22, 9, 41, 20]),
    ([41, 30, 22, 20, 18, 9], [30, 20, 22, 9, 41, 18]),
  )
  serving = serve(afloat, full_house)
  expect amounts(serving) == drinks and serving.stars() == 3 and serving.error == 6
}

test "where a spare portion does as well as any pair, it goes to whoever is owed more, or left" {
  expect outcome([28, 22, 34, 6], [30, 24, 36]) == ([34, 22, 34], seconds(0, 6), 0, 8)
  expect outcome([28, 24, 34, 4], [30, 26, 34], [0, 2, -2]) == ([28, 28, 34], seconds(1, 4), 0, 4)
  expect outcome([28, 22, 34, 6], [30, 24, 36], [-3, -1, -1]).1 == seconds(1, 6)
}

test "being owed more never beats being shorter" {
  expect outcome([27, 22, 36, 5], [30, 24, 36], [-9, 9, 0]).1 == seconds(0, 5)
}

fn stars_when_short_by(drops: Size) -> Stars { serve([60 - drops, 60 + drops], [60, 60]).stars() }

expect [0, 2, 3, 5, 6, 9, 10].map(drops => stars_when_short_by(drops)) == [3, 3, 2, 2, 1, 1, 0]

test "an empty cup earns no stars, however small it is" {
  expect serve([120], [119, 1]).stars() == 0
}

test "a drink is judged by how far it is from the cup" {
  verdicts = [0, 34, 35, 37, 38, 45, 46].map(got => Drink { wanted: 40, got }.verdict())
  expect verdicts
    == [:empty, :short, :a_little_short, :a_little_short, :content, :content, :swamped]
}

test "between equal cups, the bigger portion goes to whoever is owed more" {
  portions: List<Size> =
    each([28, 30, 32], [28, 32, 30], [30, 28, 32], [30, 32, 28], [32, 28, 30], [32, 30, 28])
  expect amounts(serve(portions, [30, 30, 30], [0, 6, -6])) == [30, 32, 28]
  expect amounts(serve(portions, [30, 30, 30], [-1, 0, -1])) == [30, 32, 28]
  expect amounts(serve(portions, [30, 30, 30], [0, 0, 0])) == [32, 30, 28]
}

test "being owed more never beats having a bigger cup" {
  expect amounts(serve([33, 34, 23], [33, 23, 34], [3, -1, -2])) == [33, 23, 34]
}

test "between equal cups, whoever is owed least goes without, and leftovers are still the smallest" {
  expect amounts(serve([40, 50], [30, 30, 30], [0, 6, -6])) == [40, 50, 0]
  serving = serve_firsts([29, 2, 31], [30, 30], [-3, -2])
  expect amounts(serving) == [29, 31] and serving.leftovers == [2] and serving.error == 4
}

type Few = Size where 1 <= it <= 4

test "where nobody keeps count, cups are matched by size alone" (
  some_portions: List<Few>,
  some_cups: List<Few>,
) {
  portions: List<Size> = some_portions.map(drops => Size(drops))
  cups: List<Size> = some_cups.map(drops => Size(drops))
  count = max(portions.size, cups.size)
  serving = serve_firsts(portions, cups)
  expect amounts(serving) + serving.leftovers
    == match_to_cups(padded(portions, count), padded(cups, count))
  if portions.size <= cups.size { expect serve(portions, cups) == serving }
}

// Tries each portion in each cup, and left over. Returns the least error, and with that error, the
// least that whoever comes off worst is short.
fn best_of_all_ways(
  portions: [Size],
  cups: [Size],
  held: [List<Size>],
  spilled: Int,
) -> (Int, Int)? {
  portion = portions.first() else {
    with_two = held.count(cup => cup.size == 2)
    if with_two > 1 or (with_two == 1 and held.any(cup => cup.is_empty())) { return none }
    shortfalls = List.filled_by(cups.size, i => cups[i] - held[i].sum())
    return (shortfalls.sum(drops => drops.abs()) + spilled, max(shortfalls.max() else 0, 0))
  }

  var outcomes: List<(Int, Int)?> = [best_of_all_ways(portions[1..], cups, held, spilled + portion)]
  for i in 0..cups.size {
    if held[i].size == 2 { continue }
    var fuller: List<List<Size>> = held
    fuller[i].push(portion)
    outcomes.push(best_of_all_ways(portions[1..], cups, fuller, spilled))
  }

  outcomes.filter_map(outcome => outcome).min()
}

type Amount = Size where 1 <= it <= 20

test "no way to pour has a smaller error, or the same error and is kinder to the worst off" (
  some_portions: List<Amount>,
  some_cups: List<Amount>,
) {
  portions: List<Size> = some_portions[..min(some_portions.size, 5)].map(drops => Size(drops))
  cups: List<Size> = some_cups[..min(some_cups.size, 3)].map(drops => Size(drops))
  serving = serve(portions, cups)
  expect (serving.error, serving.worst_shortfall())
    == best_of_all_ways(portions, cups, cups.map(_ => List<Size>()), 0)
}

// The drinks and the seconds by the rules in README.md, found by trying every pair in every order.
pub fn plain_serving(portions: [Size], cups: [Size], owed: [Int]) -> (List<Size>, Helping?) {
  places = List.filled_by(cups.size, i => i)
  var usual = List.filled(cups.size, Size(0)), waiting = portions.sorted()
  for i in places.sorted_by(i => (-Int(cups[i]), -owed[i], i)) { usual[i] = waiting.pop() else 0 }
  spare = waiting.pop() else return (usual, none)
  poured = usual + [spare]
  shortest = places.sorted_by(i => (min(Int(usual[i]) - cups[i], 0), -owed[i], i))[0]
  usual[shortest] += spare

  line = places.sorted_by(i => (-owed[i], -Int(cups[i]), i))
  var best = (usual, seconds(shortest, spare))
  var best_rank = (unfairness(usual, cups), List<Int>())
  for later in 0..poured.size {
    for earlier in 0..later {
      shared = poured[earlier] + poured[later]
      others = poured[..earlier] + poured[earlier + 1..later] + poured[later + 1..]
      for drinks in every_order(others + [shared]) {
        rank = (unfairness(drinks, cups), line.map(i => -Int(drinks[i])))
        if rank >= best_rank { continue }
        cup = line.filter(i => drinks[i] == shared)[0]
        best = (drinks, seconds(cup, min(poured[earlier], poured[later])))
        best_rank = rank
      }
    }
  }

  best
}

fn unfairness(drinks: [Size], cups: [Size]) -> (Int, Int) {
  gaps = List.filled_by(cups.size, i => Int(cups[i]) - drinks[i])
  (gaps.sum(gap => gap.abs()), max(gaps.max() else 0, 0))
}

type Crew = Int where 1 <= it <= 6
type LeftOver = Int where 0 <= it <= 2

test "ties are settled as a plain model says, however the portions float" (
  seed: Int,
  crew: Crew,
  left_over: LeftOver,
  most: Amount,
) {
  set_time_limit(120s)
  var rng = random.new(seed)
  var portions = List.filled_by(crew + 1 + left_over, _ => Size(1 + rng.below(most)))
  cups = List.filled_by(crew, _ => Size(1 + rng.below(2 * most)))
  owed = List.filled_by(crew, _ => rng.below(3) - 1)
  expected = plain_serving(portions, cups, owed)
  for _ in 0..3 {
    serving = serve(portions, cups, owed)
    expect (amounts(serving), serving.second_helping) == expected
    expect serving.leftovers.sorted() == portions.sorted()[..left_over]
    rng.shuffle(edit portions)
  }
}
