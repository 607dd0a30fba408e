test "less juice always wobbles faster" {
  for mode in Mode.all {
    for drops in 1..500 {
      expect mode.swings_per_second(drops) > mode.swings_per_second(drops + 1)
    }
  }
}

test "a wobble can take on the shape of an egg" {
  egg = Wobble.resembling(
    angle => 50.0 + 10.0 * (2.0 * (angle - 0.5)).cos() + 5.0 * (3.0 * angle).cos()
  )
  for angle in [0.0, 0.5, 2.0, 4.4] {
    expected = 1.0 + 0.2 * (2.0 * (angle - 0.5)).cos() + 0.1 * (3.0 * angle).cos()
    expect egg.stretch(angle).is_near(expected, 0.000001)
  }
}

test "even a needle's wobble keeps its surface away from its center" (steps: u8, turn: u8) {
  var wobble = Wobble.resembling(angle => if angle == 0.0 { 100.0 } else { 0.0 })
  for _ in 0..steps { wobble.advance(0.02, 7, 5.0) }
  expect wobble.stretch(F64(turn)) > 0.2
}

test "a round drop starts to wobble, and never stops" {
  var wobble = Wobble.resembling(_ => 1.0)
  wobble.advance(600.0, 120, 1.0)
  expect wobble.waves[0].depth.is_near(0.17, 0.001)
}
