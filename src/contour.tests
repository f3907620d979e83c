import ./ranges { Percent }
import ./thinning_model { model_thinned }

fn mach_two(lines: nozzle.LineCount) -> Nozzle {
  Nozzle(nozzle.Design { gas: gas.air, mach: 2.0, throat_radius: 4.0, lines })
}

test "the file runs from the throat to the lip, in millimeters" {
  contour = Contour(mach_two(30), 10.0)
  text = contour.to_csv()
  expect text.starts_with("x_mm,y_mm,characteristic\n0.000000,5.000000,\n")
  expect csv.decode<WallPoint>(text, ',') == contour.points
  expect contour.points.filter_map(point => point.characteristic)
    == List.filled_by(30, at => at + 1)
  expect (contour.lip().y - 8.4375).abs() < 0.001
}

test "a size that the coordinates can't hold is refused" {
  expect Contour(mach_two(10), 1e-6) fails :too_small
  expect Contour(mach_two(10), 1e13) fails :too_large
}

test "a wall whose exit area is lost in the rounding is refused" {
  // The throat and the lip would be 5 and 8 millionths of a millimeter high, and not 5 and 8.43.
  expect Contour(mach_two(5), 1e-5) fails :rounded_off
}

test "a wall that narrows is refused" {
  points = [
    WallPoint { x: 0, y: 5, characteristic: none },
    WallPoint { x: 1, y: 4.999999, characteristic: 1 },
  ]
  expect check_order(points) fails :narrows
}

test "the throat's arc is cut in small steps, even from a coarse net" {
  shape = mach_two(5)
  arc_end = 20.0 * shape.steepest_angle.sin()
  contour = Contour(shape, 10.0)
  for step in 0..=200 {
    x = arc_end * F64(step) / 200.0
    expect x.hypot(20.0 - contour.rise_at(x)).is_near(20.0, 1e-4)
  }
}

type Lines = Int where 20 <= it <= 40

test "the wall follows the throat's circle in small steps, and then only straightens" (
  speed: Percent,
  stiffness: Percent,
  roundness: Percent,
  size: Percent,
  lines: Lines,
) {
  mach = 1.1 + F64(speed) * 0.024
  fluid = gas.Gas { ..gas.air, gamma: 1.25 + F64(stiffness) * 0.0045 }
  height = 1.0 + F64(size)
  radius = height * F64(roundness) / 10.0
  shape = Nozzle(nozzle.Design { gas: fluid, mach, throat_radius: 2.0 * radius / height, lines })
  points = Contour(shape, height).points
  expect as_float(points[0].y) == height / 2.0

  arc_end = radius * shape.steepest_angle.sin()
  longest_step = radius * shape.steepest_angle / 100.0 + 0.004
  var reached = 0.0

  next_end = points.first_where(point => {
    point.characteristic is not none and as_float(point.x) > arc_end
  }) else panic("every characteristic ends on the arc")

  // The arc's own end may be too near a neighbor to be written, so slopes start from its true
  // place.
  var last_x = arc_end, last_y = height / 2.0 + radius * (1.0 - shape.steepest_angle.cos())
  var last_slope = shape.steepest_angle.tan()
  for point in points {
    (x, y) = (as_float(point.x), as_float(point.y))
    if x <= arc_end + 1e-6 {
      expect x.hypot(y - height / 2.0 - radius).is_near(radius, 1e-6)
      expect x - reached <= longest_step
      reached = x
    } else {
      // A wall that turned outward again would send a new wave. `slack` allows for the rounding.
      (slope, slack) = ((y - last_y) / (x - last_x), 2e-6 / (x - last_x))
      expect slope <= last_slope + slack
      if point.characteristic is none {
        stretch = as_float(next_end.x) - arc_end
        expect any halvings in 1..=10 { (x - arc_end).is_near(stretch / F64(1 << halvings), 1e-6) }
      }

      last_x = x
      last_y = y
      last_slope = slope + slack
    }
  }

  expect arc_end - reached <= longest_step
}

test "a gap of exactly the step is enough, and a hair less isn't" {
  (step, second_x) = each((1e-30, 45209), (0.045209, 45209), (0.0452090001, 90418), (0.05, 90418))
  expect Contour(mach_two(200), 10.0).thinned(step).points[1].x.units == second_x
}

test "a step that would cost a characteristic its point is refused" {
  wall = Contour(mach_two(200), 10.0)
  expect wall.thinned(0.093222).points.count(point => point.characteristic is not none) == 200
  expect wall.thinned(each(0.0932220001, 0.1, 29.491034, 30.0, 1e30)) fails StepTooWide {
    widest: 0.093222,
  }
}

// So few sizes of gap make ties common.
type Gap = Int where 1 <= it <= 8

test "thinning agrees with a model, and is refused just when that loses a number or is too short" (
  between: List<(Gap, Bool)>,
  last_gap: Gap,
) {
  var points: List<WallPoint> = [WallPoint { x: 0, y: 5, characteristic: none }], lines = 0
  for (gap, is_numbered) in between + [(last_gap, true)] {
    if is_numbered { lines += 1 }
    last = points[points.size - 1]
    points.push(WallPoint {
      x: last.x + Millimeters.units(gap),
      y: last.y + 0.000001,
      characteristic: if is_numbered { lines } else { none },
    })
  }

  wall = Contour { points }
  step = Millimeters.units(each(1..=12))
  expected = model_thinned(points, step)
  if expected.count(point => point.characteristic is not none) == lines and wall.lip().x >= step {
    expect wall.thinned(as_float(step)).points == expected
  } else {
    expect wall.thinned(as_float(step)) fails StepTooWide { .. }
  }
}
