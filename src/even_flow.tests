// Tests that the flow leaves even and parallel. Each cuts a wall (cuts.tests) and blows gas through
// it, by a march (euler_model.tests) or by following its waves (wave_model.tests).
import ./contour { Contour, as_float }
import ./cuts { corners, natural_spline_through, smooth_cut, spline_through, straight_cut }
import ./defaults
import ./euler_model { march }
import ./evenness { Unevenness, even }
import ./gas { AboveOne, Gas }
import ./nozzle { Design, LineCount, Nozzle }
import ./ranges { Percent }
import ./warnings
import ./wave_model { follow_waves }

// A Design's radius is in halves of the throat's height, and so are those below. The default is 4,
// which is 20 mm for a 10 mm throat.
const default_radius = defaults.throat_radius(2.0)

// The design that the command makes unless it's given --lines or --throat-radius.
fn by_default(mach: AboveOne, gamma: AboveOne = defaults.fluid.gamma) -> Design {
  fluid = Gas { ..defaults.fluid, gamma }
  Design { gas: fluid, mach, throat_radius: default_radius, lines: defaults.lines }
}

// In the core of the exit, a smooth cut keeps much closer to its speed than is promised.
const smooth_core = Unevenness { ..even, speed: 0.002 }

// The step is this share of the widest that's accepted.
fn thinned_by_share(whole: Contour, share: F64) -> Contour {
  whole.thinned(1e30) catch e { whole.thinned(share * as_float(e.widest)) }
}

// The counts that a coarse net's warning recommends, in the order that it gives them.
fn advised_lines() -> List<LineCount> {
  coarse = warnings.Wall { lines: 40, throat_height: 10.0, throat_radius: 20.0, left_out: 0 }
  text = warnings.text(coarse)
  text.lines()[1].words().filter_map(word => LineCount.of(try word.to_int()))
}

test "the flow leaves even, parallel and at the target speed" {
  set_time_limit(120s)

  // The march loses some total pressure at a sharp corner, which slows the cells along the wall.
  (mach, gamma, throat_radius, tolerance) = each(
    (1.5, 1.4, default_radius, 0.005),
    (2.4, 1.4, default_radius, 0.005),
    (2.4, 1.4, 30.0, 0.005),
    (4.0, 1.4, default_radius, 0.005),
    (6.0, 1.4, default_radius, 0.005),
    (8.0, 1.4, 30.0, 0.005),
    (3.0, 1.67, default_radius, 0.005),
    (2.0, 1.4, 0.0, 0.01),
  )
  design = Design { ..by_default(mach, gamma), throat_radius }
  worst = march(straight_cut(design), mach, gamma)
  expect worst.is_within(Unevenness { ..even, speed: tolerance })
}

// That's the smallest throat that's promised, and the one that rounding roughens most.
test "the default lines and radius give even flow from a 1 mm throat, by either kind of cut" {
  set_time_limit(120s)

  (mach, gamma) = each((1.05, 1.4), (1.2, 1.67), (2.0, 1.4), (4.0, 1.2), (6.0, 1.4))
  design = by_default(mach, gamma)
  worst = march(each(smooth_cut(design, 1.0), straight_cut(design, 1.0)), mach, gamma)
  expect worst.is_within(even)
}

// The march is blind to the narrow bands that a straight cut of such a wall does leave.
test "the widest step that's accepted leaves no wide band uneven, by either kind of cut" {
  set_time_limit(120s)

  mach = each(1.05, 2.0, 3.0, 6.0)
  whole = Contour(Nozzle(by_default(mach)), 1.0)
  points = corners(thinned_by_share(whole, 1.0))
  worst = march(each(spline_through(points), points), mach, 1.4)
  expect worst.is_within(even)
}

// The wall turns much further, so each straight piece turns more.
test "a low gamma gives even flow if it's cut smooth, and is as far off as README.md says if not" {
  set_time_limit(120s)

  design = by_default(5.0, 1.1)
  smooth = march(smooth_cut(design, 1.0), 5.0, 1.1)
  expect smooth.is_within(even)

  straight = march(straight_cut(design, 1.0), 5.0, 1.1)
  expect straight.speed < even.speed and straight.degrees.is_near(0.14, 0.006)
}

test "50 lines are enough, if the wall is cut smooth" {
  set_time_limit(120s)

  (mach, gamma, throat_radius) = each(
    (1.1, 1.4, default_radius),
    (1.5, 1.1, 0.0),
    (2.0, 1.4, default_radius),
    (2.0, 1.67, 200.0),
    (3.0, 1.4, 0.0),
    (3.0, 1.2, 30.0),
    (4.0, 1.67, 1.0),
    (5.0, 1.4, default_radius),
  )
  design = Design { ..by_default(mach, gamma), throat_radius, lines: 50 }
  worst = march(smooth_cut(design), mach, gamma, speed_in: :core)
  expect worst.is_within(smooth_core)
}

test "the lines that the warning advises give even flow, for either kind of cut" {
  set_time_limit(120s)

  mach = each(1.5, 3.0, 5.0)
  counts = advised_lines()
  wall = each(
    smooth_cut(Design { ..by_default(mach), lines: counts[0] }),
    straight_cut(Design { ..by_default(mach), lines: counts[counts.size - 1] }),
  )
  worst = march(wall, mach, 1.4)
  expect worst.is_within(even)
}

test "a throat that's only just rounded gives even flow too, if the wall is cut smooth" {
  set_time_limit(120s)

  // The radii are 0.2, 0.03 and 0.01 mm.
  (mach, throat_radius, lines) = each((1.1, 0.04, 50), (1.5, 0.006, 200), (2.0, 0.002, 50))
  design = Design { ..by_default(mach), throat_radius, lines }
  worst = march(smooth_cut(design), mach, 1.4, speed_in: :core)
  expect worst.is_within(smooth_core)
}

// A wall sends a wave wherever it turns outward, and only the arc's waves are canceled. This is too
// cheap to need the march, so it can be drawn: throats of 1 to 100 mm, and radii of 0.001 to 100.
test "past the arc, a smooth cut never turns outward again" (
  speed: Percent,
  stiffness: Percent,
  roundness: Percent,
  size: Percent,
  extra_lines: Percent,
) {
  height = 10.0.pow(F64(size) / 50.0)
  radius = 10.0.pow(F64(roundness) / 20.0 - 3.0)
  design = Design {
    gas: Gas { ..gas.air, gamma: 1.25 + F64(stiffness) * 0.0045 },
    mach: 1.1 + F64(speed) * 0.029,
    throat_radius: 2.0 * radius / height,
    lines: 50 + extra_lines / 4,
  }

  // Directions are taken over a hundredth of the throat's height, as rounding shows in less. They
  // start that far past the arc, whose last few microns may have no point.
  steepest = Nozzle(design).steepest_angle
  span = height / 100.0
  wall = smooth_cut(design, height).filter(point => point.x >= radius * steepest.sin() + span)
  var start = wall[0], flattest = steepest
  for point in wall {
    if point.x - start.x < span { continue }

    direction = (point.y - start.y).atan2(point.x - start.x)
    expect (direction - flattest).to_degrees() < even.degrees
    flattest = min(flattest, direction)
    start = point
  }
}

// Each row has the percent and the degrees that README.md gives, for a smooth and a straight cut.
test "a coarser net leaves the flow as uneven as README.md says" {
  set_time_limit(120s)

  (mach, lines, smooth, straight) = each(
    (1.5, 2, (1.2, 0.58), (6.3, 2.52)),
    (2.0, 5, (0.3, 0.22), (3.5, 2.64)),
    (3.0, 10, (0.3, 0.16), (2.2, 1.86)),
    (3.0, 20, (0.1, 0.04), (1.6, 0.76)),
    (3.0, 50, (0.0, 0.01), (0.4, 0.25)),
  )
  design = Design { ..by_default(mach), lines }
  (wall, (percent, degrees)) = each((smooth_cut(design), smooth), (straight_cut(design), straight))
  worst = march(wall, mach, 1.4, speed_in: :core)
  expect (worst.speed * 100.0).is_near(percent, 0.06) and worst.degrees.is_near(degrees, 0.006)
}

test "the march notices a wall that was shaped for another gas" {
  set_time_limit(120s)

  design = by_default(2.4)
  worst = march(each(straight_cut(design), smooth_cut(design)), 2.4, 1.37, speed_in: :core)
  expect worst.speed > even.speed and worst.degrees > even.degrees
}

// Each row has the degrees that README.md gives. Following the waves errs on the high side.
test "a step can leave the flow as uneven as README.md says, where the whole wall doesn't" {
  set_time_limit(120s)

  // The radii are 1, 0.2 and 20 mm.
  (lines, throat_radius, min_step, is_smooth, degrees) = each(
    (50, 0.2, 0.3, true, 0.85),
    (defaults.lines, 0.04, 0.05, true, 0.32),
    (50, default_radius, 0.3, true, 0.15),
    (defaults.lines, default_radius, 0.093222, false, 0.14),
    (defaults.lines, default_radius, 0.05, false, 0.11),
  )
  whole = Contour(Nozzle(Design { ..by_default(2.0), throat_radius, lines }), 10.0)
  worst = [whole.thinned(min_step), whole].map(wall => {
    if not is_smooth { return follow_waves(corners(wall), 2.0, 1.4) }
    follow_waves(spline_through(corners(wall)), 2.0, 1.4, waves_across: 300)
  })

  expect degrees <= worst[0].degrees < degrees + 0.05
  expect worst[1].speed < even.speed
    and worst[1].degrees < if is_smooth { 0.04 } else { even.degrees }
}

test "where the warning offers a smooth cut, not even a narrow band of it is uneven" {
  set_time_limit(120s)

  (mach, gamma, throat_height, throat_radius, lines, share) = each(
    (1.2, 1.67, 1.0, default_radius, defaults.lines, 1.0),
    (2.0, 1.4, 10.0, default_radius, defaults.lines, 1.0),
    (3.0, 1.4, 10.0, default_radius, defaults.lines, 1.0),
    (3.0, 1.4, 10.0, default_radius, defaults.lines, 0.5),
    (4.0, 1.2, 1.0, default_radius, defaults.lines, 1.0),
    (6.0, 1.4, 1.0, default_radius, defaults.lines, 1.0),
    (3.0, 1.667, 4.0, 5.0, 300, 1.0),
    (2.0, 1.4, 10.0, 40.0, defaults.lines, 1.0),
  )
  design = Design { ..by_default(mach, gamma), throat_radius, lines }
  whole = Contour(Nozzle(design), throat_height)
  wall = thinned_by_share(whole, share)
  worst = follow_waves(spline_through(corners(wall)), mach, gamma, waves_across: 300)
  expect wall.points.size < whole.points.size and worst.is_within(even)
}

test "even a whole wall, cut straight, has no margin from Mach 2.2 to 4" {
  set_time_limit(120s)

  mach = each(2.2, 3.0, 4.0)
  wall = straight_cut(by_default(mach))
  worst = follow_waves(wall, mach, 1.4)
  expect worst.speed < even.speed and worst.degrees.is_near(even.degrees, 0.015)
}

test "a natural spline is as far off as README.md says, unless it leaves the lip level" {
  set_time_limit(120s)

  (ends_level, degrees) = each((false, 0.12), (true, 0.02))
  points = straight_cut(Design { ..by_default(2.0), lines: 50 })
  worst = follow_waves(natural_spline_through(points, ends_level), 2.0, 1.4, waves_across: 300)
  expect worst.degrees.is_near(degrees, 0.006)
}

test "following the waves agrees with the march, where the bands are wide" {
  set_time_limit(120s)

  wall = smooth_cut(Design { ..by_default(2.4), lines: 50 })
  (marched, followed) = (march(wall, 2.4, 1.3), follow_waves(wall, 2.4, 1.3))
  expect followed.degrees.is_near(marched.degrees, 0.05) and marched.degrees > 0.5
  expect followed.speed.is_near(marched.speed, 0.003) and marched.speed > 0.03
}

// This and the next are the known exceptions to even flow. Each is tried beside a wall that's even.
test "a gamma above any real gas's lets a step spoil a smooth cut, as README.md says" {
  set_time_limit(120s)

  whole = Contour(Nozzle(by_default(9.582, 3.0)), 10.0)
  (wall, percent) = each((thinned_by_share(whole, 1.0), 1.8), (whole, 0.25))
  worst = follow_waves(spline_through(corners(wall)), 9.582, 3.0, waves_across: 300)
  expect (worst.speed * 100.0).is_near(percent, 0.06)
}

// So near the speed of sound, 300 waves read a little low even for a smooth cut.
test "rounding spoils a 1 mm throat just above Mach 1, as README.md says" {
  set_time_limit(120s)

  (throat_height, percent) = each((1.0, 1.4), (3.0, 0.5))
  worst = follow_waves(smooth_cut(by_default(1.0148), throat_height), 1.0148, 1.4)
  expect (worst.speed * 100.0).is_near(percent, 0.05)
}
