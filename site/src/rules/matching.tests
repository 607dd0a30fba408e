expect match_to_cups([], []).is_empty()
expect match_to_cups([58, 21, 41], [40, 60, 20]) == [41, 58, 21]

// Giving the first cup its nearest portion, 12, would leave 1 for a cup of 20.
expect match_to_cups([12, 1], [10, 20]) == [1, 12]

type Amount = Size where it <= 12

// Tries every way to fill the cups.
fn least_error(portions: [Size], cups: [Size]) -> Int {
  if cups.is_empty() { return 0 }
  var least = Int.max_value()
  for i, portion in portions {
    rest = portions[..i] + portions[i + 1..]
    least = min(least, (Int(portion) - cups[0]).abs() + least_error(rest, cups[1..]))
  }

  least
}

test "no way to fill the cups has a smaller error" (pairs: List<(Amount, Amount)>) {
  few = pairs[..min(pairs.size, 6)]
  portions: List<Size> = few.map(pair => pair.0)
  cups: List<Size> = few.map(pair => pair.1)
  poured = match_to_cups(portions, cups)
  var error = 0
  for i, cup in cups { error += (Int(poured[i]) - cup).abs() }
  expect error == least_error(portions, cups)
  expect poured.sorted() == portions.sorted()
}
