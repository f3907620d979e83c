// How long a tank, and the compressor that refills it, can hold a supply pressure through a
// regulator. Pressures are absolute, in kPa.
import ./gas { Gas, Positive }

// It's 0 if there's no reserve, or no compressor.
pub type Amount = F64 where 0.0 <= it <= 1e30

pub data Tank {
  pressure: Positive,  // when it's full
  volume: Amount,      // liters
  compressor: Amount,  // liters a minute, at the standard pressure and temperature
  run_time: Positive,  // how many seconds a run has to last
}

// What the nozzle takes from the regulator.
pub data Draw {
  gas: Gas,
  temperature: Positive,  // K
  pressure: F64,
  mass_flow: F64,  // kg/s
}

pub type Endurance = steady | seconds(F64)

const standard_pressure = 101.325
const standard_temperature = 293.15

// In kg/s. A liter times a kPa is a joule, so the units need no factor.
pub fn Tank.refill(self, fluid: Gas) -> F64 {
  @compressor / 60.0 * standard_pressure / (fluid.constant * standard_temperature)
}

// Gamma allows for the tank's cooling, which makes its pressure fall faster than its mass does.
pub fn Tank.endurance(self, draw: Draw) -> Endurance {
  if not (draw.pressure < @pressure) { return :seconds(0.0) }
  if @refill(draw.gas) >= draw.mass_flow { return :steady }

  reserve = @volume * (@pressure - draw.pressure)
  energy_per_kg = draw.gas.gamma * draw.gas.constant * draw.temperature
  :seconds(reserve / (energy_per_kg * (draw.mass_flow - @refill(draw.gas))))
}

pub fn Tank.lasts(self, draw: Draw) -> Bool {
  // The run is as long as was asked, by the owner's formula.
  claim result
    == (draw.pressure < @pressure
      and (@refill(draw.gas) >= draw.mass_flow or seconds_to_drain(self, draw) >= @run_time))

  // Gas never comes from nowhere.
  claim if @volume == 0.0 and @refill(draw.gas) < draw.mass_flow { not result }

  match @endurance(draw) {
    :steady => true
    :seconds(seconds) => seconds >= @run_time
  }
}

spec fn seconds_to_drain(source: Tank, draw: Draw) -> F64 {
  shortfall = draw.mass_flow - source.refill(draw.gas)
  source.volume * (source.pressure - draw.pressure)
    / (draw.gas.gamma * draw.gas.constant * draw.temperature * shortfall)
}
