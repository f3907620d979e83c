test "two straight lines meet where both reach" {
  point = meet(
    Point { x: 0.0, y: 3.0 },
    (-45.0).to_radians(),
    Point { x: 1.0, y: 0.0 },
    45.0.to_radians(),
  )
  expect point.x.is_near(2.0, 1e-14) and point.y.is_near(1.0, 1e-14)
}

test "a point is above, on or below a sloping segment" {
  start = Point { x: 1.0, y: 1.0 }
  end = Point { x: 5.0, y: 3.0 }
  (y, is_above, is_below) =
    each((2.5, true, false), (2.0, true, true), (1.5, false, true), (F64.nan(), false, false))
  expect is_on_side(Point { x: 3.0, y }, :above, start, end) == is_above
  expect is_on_side(Point { x: 3.0, y }, :below, start, end) == is_below
}
