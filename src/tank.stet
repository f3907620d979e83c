// How long a tank, and the compressor that refills it, can hold a supply pressure through a
// regulator. Pressures are absolute, in kPa.
import ./gas { Gas, Positive }
import ./float_order { product_grows, quotient_grows }

// It's 0 if there's no reserve, or no compressor.
pub type Amount = F64 where 0.0 <= it <= 1e30

pub data Tank {
  pressure: Positive,  // when it's full
  volume: Amount,      // liters
  compressor: Amount,  // liters a minute, at the standard pressure and temperature
  run_time: Positive,  // how many seconds a run has to last
}

// What the nozzle takes from the regulator.
pub data Draw {
  gas: Gas,
  temperature: Positive,  // K
  pressure: F64,
  mass_flow: F64,  // kg/s
}

pub type Endurance = steady | seconds(F64)

const standard_pressure = 101.325
const standard_temperature = 293.15

// In kg/s. A liter times a kPa is a joule, so the units need no factor.
pub fn Tank.refill(self, fluid: Gas) -> F64 {
  @compressor / 60.0 * standard_pressure / (fluid.constant * standard_temperature)
}

// Gamma allows for the tank's cooling, which makes its pressure fall faster than its mass does.
pub fn Tank.endurance(self, draw: Draw) -> Endurance {
  if not (draw.pressure < @pressure) { return :seconds(0.0) }
  if @refill(draw.gas) >= draw.mass_flow { return :steady }

  reserve = @volume * (@pressure - draw.pressure)
  energy_per_kg = draw.gas.gamma * draw.gas.constant * draw.temperature
  :seconds(reserve / (energy_per_kg * (draw.mass_flow - @refill(draw.gas))))
}

pub fn Tank.lasts(self, draw: Draw) -> Bool {
  // The pressure is below the tank's, and either the compressor keeps up or the tank takes at least
  // the run time to drain. README.md gives that rule under "How long a tank lasts".
  claim result
    == (draw.pressure < @pressure
      and (@refill(draw.gas) >= draw.mass_flow or seconds_to_drain(self, draw) >= @run_time))

  // Gas never comes from nowhere.
  claim if @volume == 0.0 and @refill(draw.gas) < draw.mass_flow { not result }

  match @endurance(draw) {
    :steady => true
    :seconds(seconds) => seconds >= @run_time
  }
}

spec fn seconds_to_drain(source: Tank, draw: Draw) -> F64 {
  shortfall = draw.mass_flow - source.refill(draw.gas)
  source.volume * (source.pressure - draw.pressure)
    / (draw.gas.gamma * draw.gas.constant * draw.temperature * shortfall)
}

// A larger tank, a lower pressure or a smaller flow never spoils a run, even by a rounding error.
pub proof fn easier_run_lasts(source: Tank, draw: Draw, volume: Amount, less: Draw) {
  require source.lasts(draw), source.volume <= volume
  require identical(less.gas, draw.gas), identical(less.temperature, draw.temperature)
  require 0.0 <= less.pressure <= draw.pressure, less.mass_flow <= draw.mass_flow <= 1e200
  claim Tank { ..source, volume }.lasts(less)

  refill = source.refill(draw.gas)
  prove refill >= 0.0
  if refill < less.mass_flow {
    (drop, more_drop) = (source.pressure - draw.pressure, source.pressure - less.pressure)
    prove 0.0 <= drop <= more_drop <= 1e30
    product_grows(source.volume, volume, drop, more_drop)
    product_grows(volume, 1e30, more_drop, 1e30)

    product_grows(1.0, draw.gas.gamma, 1e-30, draw.gas.constant)
    product_grows(draw.gas.gamma, 1e30, draw.gas.constant, 1e30)
    product_grows(1e-30, draw.gas.gamma * draw.gas.constant, 1e-30, draw.temperature)
    product_grows(draw.gas.gamma * draw.gas.constant, 1e61, draw.temperature, 1e30)
    time_grows(
      (source.volume * drop, volume * more_drop),
      (draw.mass_flow - refill, less.mass_flow - refill),
      draw.gas.gamma * draw.gas.constant * draw.temperature,
    )
  }
}

// Each pair is of the harder run and the easier one.
proof fn time_grows(reserve: (F64, F64), shortfall: (F64, F64), energy_per_kg: F64) {
  require 0.0 <= reserve.0 <= reserve.1 <= 1e61, 0.0 < shortfall.1 <= shortfall.0 <= 1e200
  require 0.0 < energy_per_kg <= 1e92
  claim if reserve.0 / (energy_per_kg * shortfall.0) > 0.0 {
    reserve.0 / (energy_per_kg * shortfall.0) <= reserve.1 / (energy_per_kg * shortfall.1)
  }

  product_grows(energy_per_kg, energy_per_kg, shortfall.1, shortfall.0)
  product_grows(energy_per_kg, 1e92, shortfall.0, 1e200)
  (power, less_power) = (energy_per_kg * shortfall.0, energy_per_kg * shortfall.1)
  if less_power > 0.0 { quotient_grows(reserve.0, reserve.1, power, less_power) }
}
