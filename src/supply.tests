import ./nozzle { Design, Nozzle }
import ./ranges { Percentile }
import ./shock_model {
  model_mach, model_shock, model_start, model_start_as_cut, model_start_of_both,
}

// The throat is 10 mm high, and `radius` is its wall's, in mm.
fn tunnel_and_wall(
  mach: AboveOne,
  fluid: Gas = gas.air,
  radius: F64 = 0.0,
  lines: nozzle.LineCount = 16,
) -> (Tunnel, Contour) {
  tunnel = Tunnel {
    gas: fluid,
    mach,
    throat_height: 10.0,
    width: 25.0,
    temperature: 300.0,
    back_pressure: 100.0,
  }

  (tunnel, Contour(Nozzle(Design { gas: fluid, mach, throat_radius: radius / 5.0, lines }), 10.0))
}

// Anderson, Modern Compressible Flow, has this nozzle, whose area ratio is 3.
test "twice the back pressure puts the textbook's shock where the area ratio is 2.34" {
  (tunnel, wall) = tunnel_and_wall(2.6374, radius: each(0.0, 20.0))
  :shock_inside(shock) = tunnel.run(wall, 200.0).regime else panic("there's no shock")
  expect shock.mach.is_near(2.37, 0.01)
  expect (1.0 + wall.rise_at(shock.x) / 5.0).is_near(2.34, 0.01)
}

// By the tables, a Mach 2 nozzle chokes at 110.04 kPa, starts at 173.9 and is matched at 782.4.
test "a rising pressure goes through each regime in turn" {
  (tunnel, wall) = tunnel_and_wall(2.0)
  expect tunnel.run(wall, each(50.0, 100.0)).regime is :no_flow
  expect tunnel.run(wall, 110.0).regime is :subsonic
  expect tunnel.run(wall, 110.1).regime is :shock_inside(_)
  expect tunnel.run(wall, 173.8).regime is :shock_inside(_)
  expect tunnel.run(wall, 174.0).regime is :may_separate
  expect tunnel.run(wall, 312.0).regime is :may_separate
  expect tunnel.run(wall, 314.0).regime is :overexpanded
  expect tunnel.run(wall, 774.0).regime is :overexpanded
  expect tunnel.run(wall, 782.4).regime is :matched
  expect tunnel.run(wall, 791.0).regime is :underexpanded
}

test "a shock that stands right in the exit is still inside" {
  (tunnel, wall) = tunnel_and_wall(each(1.2, 2.0, 3.5), radius: each(0.0, 20.0))
  pressure = tunnel.starting_pressure(wall)
  :shock_inside(shock) = tunnel.run(wall, pressure).regime else panic("there's no shock")
  expect shock.x.is_near(as_float(wall.lip().x), 1e-6)
  expect tunnel.run(wall, pressure.nextafter(1e9)).is_usable()
}

test "the shock is born at the throat, with no jump in the mass flow" {
  (tunnel, wall) = tunnel_and_wall(each(1.3, 2.0, 3.0), radius: each(0.0, 20.0))
  before = tunnel.run(wall, tunnel.choking_pressure())
  after = tunnel.run(wall, tunnel.choking_pressure().nextafter(1e9))
  expect before.regime is :subsonic
  expect after.regime is :shock_inside(shock) and shock.x < 1e-6
  expect before.mass_flow.is_near(after.mass_flow, 1e-12)
}

test "any shock that the conservation laws allow inside is found, and is unusable" (
  speed: Percentile,
  stiffness: Percentile,
  depth: Percentile,
  roundness: Percentile,
) {
  gamma = 1.2 + F64(stiffness) * 0.005
  exit_mach = 1.2 + F64(speed) * 0.02
  shock_mach = 1.0 + (exit_mach - 1.0) * F64(depth) / 100.0
  (area_ratio, pressure_ratio) = model_shock(gamma, shock_mach, exit_mach)

  (tunnel, wall) =
    tunnel_and_wall(exit_mach, Gas { ..gas.air, gamma }, each(0.0, F64(roundness) / 2.0))
  regime = tunnel.run(wall, 100.0 * pressure_ratio).regime
  :shock_inside(shock) = regime else panic("there's no shock")
  expect not is_started(regime)
  expect shock.mach.is_near(shock_mach, 1e-6)
  expect (1.0 + wall.rise_at(shock.x) / 5.0).is_near(area_ratio, area_ratio * 0.005)
}

// The wall is nearly level there, so a small error in the area would move the shock a long way.
test "a weak shock stands where the throat's circle has the area for it" (
  speed: Percentile,
  stiffness: Percentile,
  depth: Percentile,
  roundness: Percentile,
) {
  gamma = 1.2 + F64(stiffness) * 0.005
  exit_mach = 1.2 + F64(speed) * 0.02
  radius = F64(roundness)
  design = Design {
    gas: Gas { ..gas.air, gamma },
    mach: exit_mach,
    throat_radius: radius / 5.0,
    lines: 30,
  }

  steepest = Nozzle(design).steepest_angle
  angle = steepest * F64(depth) / 100.0
  shock_mach = model_mach(gamma, 1.0 + radius * (1.0 - angle.cos()) / 5.0)
  (_, pressure_ratio) = model_shock(gamma, shock_mach, exit_mach)

  (tunnel, wall) = tunnel_and_wall(exit_mach, design.gas, radius, design.lines)
  regime = tunnel.run(wall, 100.0 * pressure_ratio).regime
  :shock_inside(shock) = regime else panic("there's no shock")
  expect not is_started(regime)
  expect shock.mach.is_near(shock_mach, 1e-6)
  expect shock.x.is_near(radius * angle.sin(), 0.005 * radius * steepest + 0.001)
}

// A wider exit takes more pressure to start, except at low speeds, where a narrower one does.
test "a pressure that would start the exact nozzle, but not the one that's cut, is unusable" {
  (mach, lines) = each((3.0, 10), (1.2, 2))
  (tunnel, wall) = tunnel_and_wall(mach, radius: 20.0, lines: lines)
  pressure = 100.0 * model_start(1.4, mach) * 1.001
  expect pressure < 100.0 * model_start_as_cut(1.4, wall.points)
  expect tunnel.run(wall, pressure).regime is :shock_inside(shock)
    and shock.x.is_near(F64(wall.lip().x), 1e-6)
}

test "a pressure just past the model's start is usable, and one just short of it isn't" (
  speed: Percentile,
  stiffness: Percentile,
  roundness: Percentile,
) {
  gamma = 1.2 + F64(stiffness) * 0.005
  mach = 1.0 + F64(speed) * 0.04
  radius = F64(roundness - 1) / 2.0
  (tunnel, wall) = tunnel_and_wall(mach, Gas { ..gas.air, gamma }, radius, 40)
  start = 100.0 * model_start_of_both(gamma, mach, wall.points)
  expect tunnel.run(wall, start * (1.0 - 1e-9)).regime is :shock_inside(_)
  for excess in [1e-9, 1e-3, 1.0, 1e6] {
    expect tunnel.run(wall, start * (1.0 + excess)).is_usable()
  }
}

test "a shock first appears at the model's choking pressure" (
  speed: Percentile,
  stiffness: Percentile,
) {
  gamma = 1.2 + F64(stiffness) * 0.005
  mach = 1.2 + F64(speed) * 0.02
  (tunnel, wall) = tunnel_and_wall(mach, Gas { ..gas.air, gamma }, 20.0)
  choking = 100.0 * model_shock(gamma, 1.0, mach).1
  expect tunnel.run(wall, choking * (1.0 - 1e-9)).regime is :subsonic
  expect tunnel.run(wall, choking * (1.0 + 1e-9)).regime is :shock_inside(_)
}

test "the lowest usable pressure is found in any order" {
  (tunnel, wall) = tunnel_and_wall(2.0)
  expect lowest_usable([900.0, 150.0, 400.0, 400.0].map(kpa => tunnel.run(wall, kpa))) == 400.0
  expect lowest_usable([tunnel.run(wall, 150.0)]) is none
  expect lowest_usable([]) is none
}
