// What the command uses for an option that isn't given. The help in main.stet spells out the radius
// and the run time, so change it along with those.
import ./gas { Gas, Positive }
import ./nozzle { LineCount }

pub const fluid: Gas = gas.air
pub const temperature: Positive = 293.15     // K
pub const back_pressure: Positive = 101.325  // kPa
pub const run_time: Positive = 10.0          // seconds

// Even flow is promised for these lines and this radius (even_flow.tests).
pub const lines: LineCount = 200

pub fn throat_radius(throat_height: Positive) -> F64 { 2.0 * throat_height }
