fn amounts(serving: Serving) -> List<Size> { serving.drinks.map(drink => drink.got) }

test "each cup gets the portion that suits it" {
  serving = serve([83, 37], [40, 80])
  expect amounts(serving) == [37, 83]
  expect serving.leftovers.is_empty() and serving.error == 6
  expect serving.drinks.map(drink => drink.shortfall()) == [3, 0]
}

test "with too few portions, the smallest cup stays empty" {
  serving = serve([55, 65], [50, 10, 60])
  expect amounts(serving) == [55, 0, 65]
  expect serving.error == 20
}

test "with too many portions, the smallest are left over and count as error" {
  serving = serve([3, 58, 2, 57], [60, 60])
  expect amounts(serving).sorted() == [57, 58]
  expect serving.leftovers.sorted() == [2, 3]
  expect serving.error == 10
}

test "the smallest portion is left over, even if it would just fill a cup" {
  serving = serve([50, 30, 28, 12], [66, 42, 12])
  expect amounts(serving) == [50, 30, 28] and serving.leftovers == [12] and serving.error == 56
}

fn stars_when_short_by(drops: Size) -> Stars { serve([60 - drops, 60 + drops], [60, 60]).stars() }

expect [0, 2, 3, 5, 6, 9, 10].map(drops => stars_when_short_by(drops)) == [3, 3, 2, 2, 1, 1, 0]

test "an empty cup earns no stars, however small it is" {
  expect serve([120], [119, 1]).stars() == 0
}

test "a drink is judged by how far it is from the cup" {
  verdicts = [0, 34, 35, 37, 38, 45, 46].map(got => Drink { wanted: 40, got }.verdict())
  expect verdicts
    == [:empty, :short, :a_little_short, :a_little_short, :content, :content, :swamped]
}
