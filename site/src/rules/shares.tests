import ./geometry { point }

expect divide_by_area(120, 1, 2) == Shares { behind: 40, in_front: 80 }
expect divide_by_area(10, 34, 66) == Shares { behind: 3, in_front: 7 }
expect divide_by_area(10, 36, 64) == Shares { behind: 4, in_front: 6 }
expect divide_by_area(7, 50, 50) == Shares { behind: 4, in_front: 3 }
expect divide_by_area(120, 1, 999) == Shares { behind: 0, in_front: 120 }

test "a cut goes by area, and not by width" {
  wedge = [point(0.0, 0.0), point(100.0, -40.0), point(100.0, 40.0)]
  halfway = Line { through: point(50.0, 0.0), normal: point(1.0, 0.0) }
  expect divide(120, wedge, halfway) == Shares { behind: 30, in_front: 90 }
}
