// A model of the shock for the tests, which shares no formula with gas.stet or supply.stet.
import ./contour { WallPoint }

// Works forward from a shock to the supply pressure that holds it, by the conservation of mass,
// momentum and energy alone. The supply's pressure and density are the units. Returns the area
// ratio at the shock, and the supply pressure over the back pressure.
pub fn model_shock(gamma: F64, shock_mach: F64, exit_mach: F64) -> (F64, F64) {
  (density, speed) = model_expansion(gamma, shock_mach)
  (sonic_density, sonic_speed) = model_expansion(gamma, 1.0)
  (exit_density, exit_speed) = model_expansion(gamma, exit_mach)

  speed_behind = sonic_speed * sonic_speed / speed
  density_behind = density * speed / speed_behind
  pressure_behind = density.pow(gamma) + density * speed * (speed - speed_behind)

  var leaving_density = density_behind, leaving_temperature = 0.0
  for _ in 0..500 {
    leaving_speed = exit_density * exit_speed / leaving_density
    leaving_temperature = 1.0 - (gamma - 1.0) / (2.0 * gamma) * leaving_speed * leaving_speed
    warming = leaving_temperature * density_behind / pressure_behind
    leaving_density = density_behind * warming.pow(1.0 / (gamma - 1.0))
  }

  (sonic_density * sonic_speed / (density * speed), 1.0 / (leaving_density * leaving_temperature))
}

// Returns the density and the speed.
fn model_expansion(gamma: F64, mach: F64) -> (F64, F64) {
  temperature = 2.0 / (2.0 + (gamma - 1.0) * mach * mach)
  (temperature.pow(1.0 / (gamma - 1.0)), mach * (gamma * temperature).sqrt())
}

// The supersonic Mach number in a section, from its area over the throat's.
pub fn model_mach(gamma: F64, area_ratio: F64) -> F64 {
  (sonic_density, sonic_speed) = model_expansion(gamma, 1.0)
  var low = 1.0, high = 100.0
  for _ in 0..60 {
    middle = (low + high) / 2.0
    (density, speed) = model_expansion(gamma, middle)
    if density * speed * area_ratio > sonic_density * sonic_speed {
      low = middle
    } else {
      high = middle
    }
  }

  low
}

// The supply pressure that holds a shock in the exit, over the back pressure.
pub fn model_start(gamma: F64, mach: F64) -> F64 { model_shock(gamma, mach, mach).1 }

pub fn model_start_as_cut(gamma: F64, points: [WallPoint]) -> F64 {
  model_start(gamma, model_mach(gamma, F64(points[points.size - 1].y) / F64(points[0].y)))
}

// A usable pressure has to start both the exact nozzle and the one that's cut.
pub fn model_start_of_both(gamma: F64, mach: F64, points: [WallPoint]) -> F64 {
  max(model_start(gamma, mach), model_start_as_cut(gamma, points))
}

// The supply pressure at which the jet leaves at the back pressure, over the back pressure.
pub fn model_match(gamma: F64, mach: F64) -> F64 { model_expansion(gamma, mach).0.pow(-gamma) }
