fn amounts(serving: Serving) -> List<Size> { serving.drinks.map(drink => drink.got) }

test "each cup gets the portion that suits it" {
  serving = serve([83, 37], [40, 80])
  expect amounts(serving) == [37, 83]
  expect serving.leftovers.is_empty() and serving.error == 6
  expect serving.drinks.map(drink => drink.shortfall()) == [3, 0]
}

test "with too few portions, the smallest cup stays empty" {
  serving = serve([55, 65], [50, 10, 60])
  expect amounts(serving) == [55, 0, 65]
  expect serving.error == 20
}

test "with too many portions, the smallest are left over and count as error" {
  serving = serve([3, 58, 2, 57], [60, 60])
  expect amounts(serving).sorted() == [57, 58]
  expect serving.leftovers.sorted() == [2, 3]
  expect serving.error == 10
}

test "the smallest portion is left over, even if it would just fill a cup" {
  serving = serve([50, 30, 28, 12], [66, 42, 12])
  expect amounts(serving) == [50, 30, 28] and serving.leftovers == [12] and serving.error == 56
}

fn stars_when_short_by(drops: Size) -> Stars { serve([60 - drops, 60 + drops], [60, 60]).stars() }

expect [0, 2, 3, 5, 6, 9, 10].map(drops => stars_when_short_by(drops)) == [3, 3, 2, 2, 1, 1, 0]

test "an empty cup earns no stars, however small it is" {
  expect serve([120], [119, 1]).stars() == 0
}

test "a drink is judged by how far it is from the cup" {
  verdicts = [0, 34, 35, 37, 38, 45, 46].map(got => Drink { wanted: 40, got }.verdict())
  expect verdicts
    == [:empty, :short, :a_little_short, :a_little_short, :content, :content, :swamped]
}

test "between equal cups, the bigger portion goes to whoever is owed more" {
  portions: List<Size> =
    each([28, 30, 32], [28, 32, 30], [30, 28, 32], [30, 32, 28], [32, 28, 30], [32, 30, 28])
  expect amounts(serve(portions, [30, 30, 30], [0, 6, -6])) == [30, 32, 28]
  expect amounts(serve(portions, [30, 30, 30], [-1, 0, -1])) == [30, 32, 28]
  expect amounts(serve(portions, [30, 30, 30], [0, 0, 0])) == [32, 30, 28]
}

test "being owed more never beats having a bigger cup" {
  expect amounts(serve([33, 34, 23], [33, 23, 34], [3, -1, -2])) == [33, 23, 34]
}

test "between equal cups, whoever is owed least goes without, and leftovers are still the smallest" {
  expect amounts(serve([40, 50], [30, 30, 30], [0, 6, -6])) == [40, 50, 0]
  serving = serve([29, 2, 31], [30, 30], [-3, -2])
  expect amounts(serving) == [29, 31] and serving.leftovers == [2] and serving.error == 4
}

type Few = Size where 1 <= it <= 4

test "where nobody keeps count, cups are matched by size alone" (
  some_portions: List<Few>,
  some_cups: List<Few>,
) {
  portions: List<Size> = some_portions.map(drops => Size(drops))
  cups: List<Size> = some_cups.map(drops => Size(drops))
  count = max(portions.size, cups.size)
  serving = serve(portions, cups)
  expect amounts(serving) + serving.leftovers
    == match_to_cups(padded(portions, count), padded(cups, count))
}
