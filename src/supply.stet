// What the nozzle does at each supply pressure, by one-dimensional flow with a normal shock.
// Pressures are absolute, in kPa. Whether a tank lasts at that pressure is in lasting.stet.
import ./contour { Contour, as_float }
import ./gas { AboveOne, Gas, Positive, least_positive, most_positive }
import ./roots
import ./float_order { product_grows, quotient_grows }
import ./tank { Draw, Tank }

part lasting

pub data Tunnel {
  gas: Gas,
  mach: AboveOne,
  throat_height: Positive,  // mm
  width: Positive,          // mm
  temperature: Positive,    // of the supply, in K
  back_pressure: Positive,
  tank: Tank? = none,  // without one, every pressure lasts
}

pub data Shock {
  x: F64,     // mm from the throat
  mach: F64,  // just ahead of it
}

// In order of rising supply pressure.
pub type Regime =
  | no_flow
  | subsonic
  | shock_inside(Shock)
  | may_separate
  | overexpanded
  | matched
  | underexpanded

pub table is_started(regime: Regime) -> Bool {
  :no_flow or :subsonic or :shock_inside(_)                    => false
  :may_separate or :overexpanded or :matched or :underexpanded => true
}

pub data Run { pressure: Positive, regime: Regime, mass_flow: F64, lasts: Bool }

pub fn Run.is_usable(self) -> Bool { is_started(@regime) and @lasts }

pub fn Run.is_short(self) -> Bool { is_started(@regime) and not @lasts }

// Summerfield's rule of thumb: a jet tends to leave the wall below this share of the back pressure.
pub const separation_ratio = 0.4

// An exit pressure counts as matched when it's within this share of the back pressure.
const match_tolerance = 0.01

// The supply pressure at which the throat becomes sonic.
pub fn Tunnel.choking_pressure(self) -> F64 {
  @back_pressure / @gas.pressure_ratio(@gas.subsonic_mach(@gas.area_ratio(@mach)))
}

// The supply pressure at which the shock stands in the exit. The wall's exit area is a little off
// the exact one, so this is the higher of what the two need.
pub fn Tunnel.starting_pressure(self, wall: Contour) -> F64 {
  max(@exit_shock_pressure(@mach), @exit_shock_pressure(@gas.supersonic_mach(wall.area_ratio())))
}

fn Tunnel.exit_shock_pressure(self, mach: F64) -> F64 {
  @back_pressure / @gas.pressure_ratio(mach) / @gas.shock_pressure_jump(mach)
}

// Any higher supply pressure starts the nozzle. Within a hair of Mach 1, rounding errors can put
// the choking pressure above the starting one.
pub fn Tunnel.starts_above(self, wall: Contour) -> F64 {
  max(@starting_pressure(wall), max(@choking_pressure(), @back_pressure))
}

// The supply pressure at which the jet leaves at the back pressure.
pub fn Tunnel.matched_pressure(self) -> F64 { @back_pressure / @gas.pressure_ratio(@mach) }

// No higher supply pressure leaves an open jet that may separate.
pub fn Tunnel.separation_pressure(self) -> F64 {
  require @matched_pressure() > 0.0  // It always is, but the prover can't follow `exp`.

  claim every pressure: Positive {
    if pressure > result {
      jet_regime(pressure / @matched_pressure()) is not :may_separate
    }
  }

  separation_ratio * @matched_pressure()
}

pub fn Tunnel.run(self, wall: Contour, pressure: Positive) -> Run {
  claim result.pressure == pressure
  claim is_started(result.regime)
    == (pressure > @back_pressure
      and pressure > @choking_pressure()
      and pressure > @starting_pressure(wall))

  // Whether it lasts goes by the mass flow that's reported, and without a tank it always does.
  claim result.lasts == @lasts(pressure)
  claim if @tank is none { result.lasts }
  claim if is_started(result.regime) and @tank is some(source) {
    result.lasts == source.lasts(Draw {
      gas: @gas,
      temperature: @temperature,
      pressure,
      mass_flow: result.mass_flow,
    })
  }

  // Wherever a shock is placed, it's between the throat and the lip, and the pressure is unusable.
  claim if result.regime is :shock_inside(shock) {
    0.0 <= shock.x <= as_float(wall.lip().x) and not result.is_usable()
  }

  lasts = @lasts(pressure)
  if pressure <= @back_pressure {
    return Run { pressure, regime: :no_flow, mass_flow: 0.0, lasts }
  }

  if not (pressure > @choking_pressure()) {
    exit_mach =
      roots.bisect(0.0, 1.0, mach => pressure * @gas.pressure_ratio(mach) <= @back_pressure)
    mass_flow = @mass_flow(pressure, exit_mach, @gas.area_ratio(@mach))
    return Run { pressure, regime: :subsonic, mass_flow, lasts }
  }

  regime: Regime = if pressure > @starting_pressure(wall) {
    jet_regime(pressure / @matched_pressure())
  } else {
    :shock_inside(@find_shock(wall, pressure))
  }

  Run { pressure, regime, mass_flow: @mass_flow(pressure, 1.0, 1.0), lasts }
}

// In kg/s, from the Mach number in a section and its area over the throat's.
fn Tunnel.mass_flow(self, pressure: F64, mach: F64, area_ratio: F64) -> F64 {
  throat_area = @throat_height * @width / 1e6
  @gas.mass_flux(mach, pressure * 1000.0, @temperature) * throat_area * area_ratio
}

// `ratio` is the exit pressure over the back pressure.
fn jet_regime(ratio: F64) -> Regime {
  if ratio < separation_ratio { return :may_separate }
  if ratio.is_near(1.0, match_tolerance) { return :matched }
  if ratio < 1.0 { :overexpanded } else { :underexpanded }
}

// A shock further downstream is stronger, and loses more pressure. It stands where it loses just
// enough for the subsonic flow behind it to leave at the back pressure.
fn Tunnel.find_shock(self, wall: Contour, pressure: Positive) -> Shock {
  exit_area = @gas.area_ratio(@mach)
  mach = roots.bisect(1.0, @mach, ahead => {
    recovery = @gas.shock_recovery(ahead)
    exit_mach = @gas.subsonic_mach(exit_area * recovery)
    pressure * recovery * @gas.pressure_ratio(exit_mach) <= @back_pressure
  })

  // The net's exit area is a little off the exact one. Going by the share of the wall's whole rise
  // makes the shock reach the lip at the exact nozzle's starting pressure.
  length = as_float(wall.lip().x)
  rise = wall.rise_at(length) * (@gas.area_ratio(mach) - 1.0) / (exit_area - 1.0)
  Shock { x: roots.bisect(0.0, length, x => wall.rise_at(x) >= rise), mach }
}

// The supply can run the nozzle if there's such a pressure.
pub fn lowest_usable(runs: [Run]) -> Positive? {
  claim (result is none) == every run in runs { not run.is_usable() }
  claim if result is some(lowest) {
    (any run in runs { run.pressure == lowest and run.is_usable() }) and every run in runs {
      if run.is_usable() { lowest <= run.pressure }
    }
  }

  runs.filter(run => run.is_usable()).min_by(run => run.pressure)?.pressure
}

// The lowest usable pressure at which an open jet stays on the wall.
pub fn lowest_holding_jet(runs: [Run]) -> Positive? {
  claim (result is none) == every run in runs { not holds_jet(run) }
  claim if result is some(lowest) {
    (any run in runs { run.pressure == lowest and holds_jet(run) }) and every run in runs {
      if holds_jet(run) { lowest <= run.pressure }
    }
  }

  lowest_usable(runs.filter(run => run.regime is not :may_separate))
}

spec fn holds_jet(run: Run) -> Bool {
  run.lasts and run.regime is :overexpanded | :matched | :underexpanded
}
