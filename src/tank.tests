import ./ranges { Percentile }

const lab_tank = Tank { pressure: 1000.0, volume: 270.0, compressor: 0.0, run_time: 10.0 }

fn air(pressure: F64, mass_flow: F64) -> Draw {
  Draw { gas: gas.air, temperature: 293.15, pressure, mass_flow }
}

fn seconds(source: Tank, draw: Draw) -> F64 {
  :seconds(time) = source.endurance(draw) else panic("it's steady")
  time
}

test "270 liters hold the bench's Mach 2 nozzle at 800 kPa for about a second" {
  expect seconds(lab_tank, air(800.0, 0.4721)).is_near(0.9709, 1e-4)
  expect not lab_tank.lasts(air(800.0, 0.4721))
}

// By the tables, a cubic meter of air at 20 °C is 1.2041 kg, and one of helium is 0.1664 kg.
test "a compressor's liters are weighed as the chosen gas" {
  source = Tank { ..lab_tank, compressor: 60_000.0 }
  expect source.refill(gas.air).is_near(1.2041, 1e-4)
  expect source.refill(Gas { gamma: 1.667, constant: 2077.0 }).is_near(0.1664, 1e-4)
}

test "a compressor that just keeps up is steady, and with no reserve any less lasts no time" {
  source = Tank { ..lab_tank, volume: 0.0, compressor: 500.0 }
  flow = source.refill(gas.air)
  expect source.endurance(air(800.0, flow)) is :steady
  expect source.lasts(air(800.0, flow))
  expect seconds(source, air(800.0, flow.nextafter(1.0))) == 0.0
}

test "a pressure that isn't below the tank's lasts no time, whatever the compressor gives" {
  source = Tank { ..lab_tank, compressor: each(0.0, 1e9) }
  expect seconds(source, air(each(1000.0, 1000.1), 0.5)) == 0.0
}

test "a pressure lasts a run of exactly its seconds, and none that's longer" {
  draw = air(350.0, 0.2065)
  time = seconds(lab_tank, draw)
  expect Tank { ..lab_tank, run_time: time }.lasts(draw)
  expect not Tank { ..lab_tank, run_time: time.nextafter(1e9) }.lasts(draw)
}

// An insulated tank cools the most, and its gas follows an isentrope.
test "the time errs on the short side of emptying an insulated tank" (
  share: Percentile,
  stiffness: Percentile,
) {
  fluid = Gas { ..gas.air, gamma: 1.0 + F64(stiffness) * 0.007 }
  full_mass = 1000e3 * 0.270 / (fluid.constant * 293.15)
  spent = full_mass * (1.0 - (F64(share) / 100.0).pow(1.0 / fluid.gamma))

  time = seconds(lab_tank, Draw { ..air(F64(share) * 10.0, 0.2), gas: fluid })
  expect spent / 0.2 / fluid.gamma <= time <= spent / 0.2
}

// Follows the mass and the energy in an insulated tank that starts at the draw's temperature. The
// nozzle is choked, so it takes more as the gas cools.
fn insulated_seconds(source: Tank, draw: Draw, inflow_temperature: F64) -> F64 {
  inflow = source.compressor / 60.0 * 101.325 / (draw.gas.constant * 293.15)
  var kpa: F64 = source.pressure, time = 0.0
  var mass = kpa * source.volume / (draw.gas.constant * draw.temperature)
  while kpa > draw.pressure and time < 1e5 {
    temperature = kpa * source.volume / (draw.gas.constant * mass)
    outflow = draw.mass_flow * (draw.temperature / temperature).sqrt()
    tick = 1e-4 * mass / outflow
    heat = inflow * inflow_temperature - outflow * temperature
    kpa += draw.gas.gamma * draw.gas.constant * heat * tick / source.volume
    mass += (inflow - outflow) * tick
    time += tick
  }

  time
}

test "the time errs on the short side if the compressor's gas is as warm as the supply" (
  share: Percentile,
  stiffness: Percentile,
  heat: Percentile,
  refill: Percentile,
) {
  set_time_limit(120s)

  fluid = Gas { ..gas.air, gamma: 1.0 + F64(stiffness) * 0.007 }
  draw = Draw { ..air(F64(share) * 10.0, 0.2), gas: fluid, temperature: 200.0 + F64(heat) * 4.0 }
  source = Tank { ..lab_tank, compressor: F64(refill) * 100.0 }
  expect seconds(source, draw) <= insulated_seconds(source, draw, draw.temperature)
}

test "cooler gas from the compressor makes the time as much too long as README.md says" {
  source = Tank { ..lab_tank, compressor: 4500.0 }
  draw = Draw { ..air(200.0, 0.10103), temperature: 400.0 }
  expect seconds(source, draw).is_near(125.2, 0.3)
  expect insulated_seconds(source, draw, 293.15).is_near(62.0, 1.0)

  // It can empty a tank that's called steady, too, here in under two minutes.
  steady = Tank { ..source, compressor: 5100.0 }
  expect steady.endurance(draw) is :steady and insulated_seconds(steady, draw, 293.15) < 120.0
}
