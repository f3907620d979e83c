fn in_air(mach: AboveOne, lines: LineCount) -> Design {
  Design { gas: gas.air, mach, throat_radius: 0.0, lines }
}

fn Nozzle.lip(self) -> Point { net.end_of(@net.toward_wall[@design.lines - 1]) }

test "the shortest Mach 2.4 nozzle has the textbook's corner and area ratio" {
  nozzle = Nozzle(in_air(2.4, 40))
  expect nozzle.steepest_angle.to_degrees().is_near(18.373, 5e-4)
  expect nozzle.lip().y.is_near(2.403, 5e-4)
}

test "the last characteristic runs straight from the axis to the lip, at the exit's Mach angle" {
  mach = each(1.05, 2.0, 4.0)
  [start, lip] = Nozzle(in_air(mach, 20)).net.toward_wall[19] else panic("it has a bend")
  expect start.y == 0.0
  expect (lip.y / lip.y.hypot(lip.x - start.x)).is_near(1.0 / mach, 1e-12)
}

test "twice the lines leave a quarter of the error" {
  design = Design {
    ..in_air(each(1.5, 3.0), 20),
    gas: Gas { ..gas.air, gamma: each(1.2, 1.4, 1.67) },
  }

  coarse = Nozzle(design)
  fine = Nozzle(Design { ..design, lines: 40 })
  expect (coarse.area_error / fine.area_error).is_near(4.0, 0.5)
}

test "a net that misses the exit's area is rejected" {
  expect Nozzle(in_air(5.0, 7)) fails TooCoarse.wrong_exit_area(_)
}

test "waves that reach a rounded throat end on its circle" {
  (radius, landed) = each((2.0, 2), (4.0, 8), (20.0, 20))
  nozzle = Nozzle(Design { ..in_air(2.4, 40), throat_radius: radius })
  arc_end = radius * nozzle.steepest_angle.sin()
  on_arc = nozzle.net.toward_wall.map(line => net.end_of(line)).filter(end => end.x < arc_end)
  expect on_arc.size == landed
  for end in on_arc {
    expect end.x.hypot(end.y - 1.0 - radius).is_near(radius, 1e-12)
  }

  // Their reflections do some of the expanding, so the wall turns less than a corner has to.
  expect nozzle.steepest_angle.to_degrees() < 18.373
  expect nozzle.lip().y.is_near(2.403, 5e-4)
}

// The check for crossings only sees the corners that it's given.
test "the net that's checked has a corner wherever lines of the two families meet" {
  traced = Nozzle(Design { ..in_air(2.4, 12), throat_radius: each(0.0, 4.0, 20.0) }).net
  var meetings = 0
  for at, rising in traced.toward_wall {
    // It starts where its own wave reached the axis, and meets each that leaves before it lands.
    landing = net.end_of(rising)
    met = traced.toward_axis[at..].filter(falling => falling[0].x < landing.x)
    expect rising[0] == net.end_of(met[0]) and rising[0].y == 0.0
    expect rising.size == met.size + 1
    for step, falling in met { expect falling.has(rising[step]) }

    meetings += met.size
  }

  expect traced.toward_axis.sum(falling => falling.size - 1) == meetings
}

test "a tiny radius gives the sharp corner's nozzle" {
  sharp = Nozzle(in_air(2.4, 20))
  rounded = Nozzle(Design { ..sharp.design, throat_radius: 1e-6 })
  expect rounded.lip().x.is_near(sharp.lip().x, 1e-5)
}

test "an arc too long for its lines is rejected" {
  expect Nozzle(Design { ..in_air(2.4, 7), throat_radius: 1000.0 }) fails TooCoarse.gap_in_arc
}
