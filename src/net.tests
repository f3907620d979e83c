fn line(corners: [(F64, F64)]) -> Line { corners.map(((x, y)) => Point { x, y }) }

test "a fan from one corner isn't a crossing" {
  expect Net([line([(0.0, 1.0), (1.0, 0.0)]), line([(0.0, 1.0), (2.0, 0.0)])], []) succeeds
}

test "lines toward the axis that cross are rejected" {
  expect Net([line([(0.0, 1.0), (3.0, 0.0)]), line([(1.0, 1.0), (2.0, 0.0)])], []) fails :crossing(
    :toward_axis,
    1,
    2,
  )
}

test "lines that cross at a shared corner, and then cross back, are rejected" {
  straight = line([(0.0, 0.0), (2.0, 2.0), (6.0, 6.0)])
  weaving = line([(1.0, 0.0), (2.0, 2.0), (3.0, 4.0), (9.0, 6.0)])
  expect Net([], [straight, weaving]) fails :crossing(:toward_wall, 1, 2)
}

test "lines that cross past the end of the one between them are rejected" {
  first = line([(0.0, 0.0), (9.0, 3.0)])
  short = line([(1.0, 0.0), (1.5, 0.1)])
  steep = line([(2.0, 0.0), (4.0, 3.0)])
  expect Net([], [first, short, steep]) fails :crossing(:toward_wall, 1, 3)
}

test "a line that runs upstream, stands still or isn't a number is rejected" {
  x = each(0.5, 1.0, F64.nan())
  expect Net([], [line([(1.0, 0.0), (x, 1.0)])]) fails :turns_back(:toward_wall, 1)
}

test "wall points that are shared or out of order are rejected" {
  end = each((4.0, 4.0), (3.0, 1.0))
  expect Net([], [line([(0.0, 0.0), (4.0, 4.0)]), line([(1.0, 0.0), end])]) fails :wall_turns_back
}

type Small = Int where 0 <= it <= 3
data Leg { run: Small, y: Small }
data Sketch { x: Small, y: Small, first: Leg, rest: List<Leg> }

// Each run is a power of two, so heights along the line are exact.
fn Sketch.line(self) -> Line {
  var x = F64(@x), corners: Line = [Point { x, y: F64(@y) }]
  for leg in [@first] + @rest {
    x += F64(1 << leg.run)
    corners.push(Point { x, y: F64(leg.y) })
  }

  corners
}

fn height_at(corners: Line, x: F64) -> F64? {
  for at in 1..corners.size {
    (start, end) = (corners[at - 1], corners[at])
    if start.x <= x <= end.x {
      return start.y + (end.y - start.y) * (x - start.x) / (end.x - start.x)
    }
  }

  none
}

test "two lines are rejected exactly when their heights swap somewhere" (
  first: Sketch,
  second: Sketch,
) {
  (lower, upper) = (first.line(), second.line())
  var swaps = false, x = 0.0
  while x <= end_of(lower).x {
    if height_at(lower, x) is some(low) and height_at(upper, x) is some(high) and low > high {
      swaps = true
    }

    x += 0.5
  }

  expect cross(:toward_axis, lower, upper) == swaps
  expect cross(:toward_wall, upper, lower) == swaps
}
