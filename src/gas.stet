// The relations of a perfect gas with constant specific heats. Angles are in radians, and a
// "total" pressure or temperature is the one that the gas has when it's at rest.
import ./roots
import ./float_order { product_grows, quotient_grows }

// A size, a pressure or the like. The range is far wider than any laboratory's, and is only there
// so that products of a few of them can't overflow.
pub type Positive = F64 where 1e-30 <= it <= 1e30, "has to be positive, from 1e-30 to 1e30"
pub const least_positive: Positive = 1e-30
pub const most_positive: Positive = 1e30

pub type AboveOne = F64 where 1.0 < it <= 1e30, "has to be above 1, and at most 1e30"

pub data Gas {
  gamma: AboveOne,     // the ratio of specific heats
  constant: Positive,  // J/(kg K)
}

pub const air = Gas { gamma: 1.4, constant: 287.05 }

// Powers of the temperature ratio go through its logarithm, which keeps their digits when gamma is
// near 1 and the exponents are huge.
fn Gas.log_temperature_ratio(self, mach: F64) -> F64 {
  -((@gamma - 1.0) / 2.0 * mach * mach).log1p()
}

// Static temperature over total temperature.
pub fn Gas.temperature_ratio(self, mach: F64) -> F64 { @log_temperature_ratio(mach).exp() }

// Static pressure over total pressure.
pub fn Gas.pressure_ratio(self, mach: F64) -> F64 {
  (@log_temperature_ratio(mach) * @gamma / (@gamma - 1.0)).exp()
}

// The area of a stream over the area that it has where it's sonic.
pub fn Gas.area_ratio(self, mach: F64) -> F64 {
  cooling = @log_temperature_ratio(1.0) - @log_temperature_ratio(mach)
  (cooling * (@gamma + 1.0) / (2.0 * (@gamma - 1.0))).exp() / mach
}

// The angle through which sonic flow has to turn to expand to this Mach number.
pub fn Gas.prandtl_meyer(self, mach: F64) -> F64 {
  stretch = ((@gamma + 1.0) / (@gamma - 1.0)).sqrt()
  cotangent = mach_cotangent(mach)
  stretch * (cotangent / stretch).atan() - cotangent.atan()
}

// The angle between the flow and its characteristics, at this Prandtl-Meyer angle.
pub fn Gas.mach_angle(self, prandtl_meyer: F64) -> F64 {
  roots.bisect(0.0, 1.0, sine => @prandtl_meyer(1.0 / sine) <= prandtl_meyer).asin()
}

// The cotangent of the Mach angle.
pub fn mach_cotangent(mach: F64) -> F64 { ((mach - 1.0) * (mach + 1.0)).sqrt() }

// Static pressure behind a normal shock over that ahead of it, where the Mach number is `mach`.
pub fn Gas.shock_pressure_jump(self, mach: F64) -> F64 {
  1.0 + 2.0 * @gamma / (@gamma + 1.0) * (mach * mach - 1.0)
}

pub fn Gas.mach_behind_shock(self, mach: F64) -> F64 {
  half = (@gamma - 1.0) / 2.0
  ((1.0 + half * mach * mach) / (@gamma * mach * mach - half)).sqrt()
}

// The share of the total pressure that's left behind a normal shock.
pub fn Gas.shock_recovery(self, mach: F64) -> F64 {
  @pressure_ratio(mach) * @shock_pressure_jump(mach) / @pressure_ratio(@mach_behind_shock(mach))
}

// The flow through each square meter, in kg/s, from totals in pascals and kelvins.
pub fn Gas.mass_flux(self, mach: F64, total_pressure: F64, total_temperature: F64) -> F64 {
  temperature = total_temperature * @temperature_ratio(mach)
  total_pressure * @pressure_ratio(mach) * mach * (@gamma / (@constant * temperature)).sqrt()
}

// Sonic gas has cooled and expanded, but not to nothing. That's always so, but the prover can't
// follow `exp`.
pub fn Gas.has_sonic_state(self) -> Bool {
  1e-31 <= @temperature_ratio(1.0) <= 1.0 and 1e-31 <= @pressure_ratio(1.0) <= 1.0
}

pub proof fn sonic_flux_rises(fluid: Gas, temperature: Positive, low: F64, high: F64) {
  require fluid.has_sonic_state(), 0.0 <= low <= high <= 1e34
  claim 0.0
    <= fluid.mass_flux(1.0, low, temperature)
    <= fluid.mass_flux(1.0, high, temperature)
    <= 1e100

  (cooling, expansion) = (fluid.temperature_ratio(1.0), fluid.pressure_ratio(1.0))
  product_grows(1e-30, temperature, 1e-31, cooling)
  product_grows(temperature, 1e30, cooling, 1.0)
  product_grows(1e-30, fluid.constant, 1e-62, temperature * cooling)
  product_grows(fluid.constant, 1e30, temperature * cooling, 1e30)
  quotient_grows(fluid.gamma, 1e30, fluid.constant * (temperature * cooling), 1e-93)
  root = (fluid.gamma / (fluid.constant * (temperature * cooling))).sqrt()
  prove 0.0 <= root <= 1e63

  product_grows(low, high, expansion, expansion)
  product_grows(high, 1e34, expansion, 1.0)
  product_grows(low * expansion * 1.0, high * expansion * 1.0, root, root)
  product_grows(high * expansion * 1.0, 1e34, root, 1e63)
}

pub fn Gas.subsonic_mach(self, area_ratio: F64) -> F64 {
  roots.bisect(0.0, 1.0, mach => @area_ratio(mach) <= area_ratio)
}

pub fn Gas.supersonic_mach(self, area_ratio: F64) -> F64 {
  roots.bisect(1.0, 1e30, mach => @area_ratio(mach) >= area_ratio)
}
