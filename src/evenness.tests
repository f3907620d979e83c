// What a flow solver reports, and what counts as even. The solvers share nothing else, so that each
// is a check on the other.

// The worst errors across the exit.
pub data Unevenness {
  speed: F64 = 0.0,    // as a share of the target Mach number
  degrees: F64 = 0.0,  // from the axis
}

// The limits that README.md promises.
pub const even = Unevenness { speed: 0.01, degrees: 0.1 }

pub fn Unevenness.is_within(self, limits: Unevenness) -> Bool {
  @speed < limits.speed and @degrees < limits.degrees
}

expect Unevenness { speed: 0.0099, degrees: 0.099 }.is_within(even)
expect not Unevenness { speed: 0.01 }.is_within(even)
expect not Unevenness { degrees: 0.1 }.is_within(even)
