// A model of the tank for the tests, in SI units. It's written from the formula that README.md
// gives under "How long a tank lasts", and the textbook's for a choked throat. It solves for each
// figure directly, where the program searches.

pub data TankModel {
  gamma: F64,
  constant: F64,
  temperature: F64,
  throat_height: F64,  // mm
  width: F64,          // mm
  tank_kpa: F64,
  liters: F64,
  compressor: F64,  // liters a minute
  run_time: F64,
}

pub fn TankModel.options(self) -> Text {
  fluid = "--gamma {@gamma} --gas-constant {@constant} --temperature {@temperature}"
  sizes = "--throat-height {@throat_height} --width {@width}"
  volume = if @liters > 0.0 { "--tank-volume {@liters}" } else { "" }
  compressor = if @compressor > 0.0 { "--compressor {@compressor}" } else { "" }
  "{fluid} {sizes} --tank-pressure {@tank_kpa} {volume} {compressor} --run-time {@run_time}"
}

fn TankModel.flow_out(self, kpa: F64) -> F64 {
  sonic = (2.0 / (@gamma + 1.0)).pow((@gamma + 1.0) / (2.0 * (@gamma - 1.0)))
  kpa * 1e3 * @throat_height * @width * 1e-6 * sonic * (@gamma / (@constant * @temperature)).sqrt()
}

fn TankModel.flow_in(self) -> F64 { @compressor * 1e-3 / 60.0 * 101325.0 / (@constant * 293.15) }

// The kilograms that the tank gives up for each kPa that it falls, if it holds this many liters.
fn TankModel.mass_per_kpa(self, liters: F64) -> F64 {
  liters * 1e-3 * 1e3 / (@gamma * @constant * @temperature)
}

// It's infinite if the pressure is steady.
pub fn TankModel.seconds(self, kpa: F64) -> F64 {
  if kpa >= @tank_kpa { return 0.0 }
  if @flow_in() >= @flow_out(kpa) { return F64.infinity() }
  @mass_per_kpa(@liters) * (@tank_kpa - kpa) / (@flow_out(kpa) - @flow_in())
}

pub fn TankModel.lasts_below(self) -> F64 {
  rate = @mass_per_kpa(@liters) / @run_time
  min(@tank_kpa, (rate * @tank_kpa + @flow_in()) / (rate + @flow_out(1.0)))
}

pub fn TankModel.liters_needed(self, kpa: F64) -> F64 {
  (@flow_out(kpa) - @flow_in()) * @run_time / (@mass_per_kpa(1.0) * (@tank_kpa - kpa))
}

pub fn TankModel.width_allowed(self, kpa: F64) -> F64 {
  @width * (@flow_in() + @mass_per_kpa(@liters) * (@tank_kpa - kpa) / @run_time) / @flow_out(kpa)
}
