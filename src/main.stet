import cli
import io
import system
import ./contour { Contour, Millimeters, StepTooWide, Uncuttable }
import ./defaults
import ./gas { AboveOne, Gas, Positive }
import ./net { Flaw }
import ./nozzle { Design, LineCount, Nozzle, TooCoarse }
import ./refusals
import ./report
import ./supply { Tunnel }
import ./tank { Tank }
import ./warnings

type Radius = F64 where 0.0 <= it <= 1e30, "has to be from 0 to 1e30"
type Pressures = List<Positive> where it.size > 0

// Shapes a flat supersonic nozzle, writes its cutting coordinates, and says which supply pressures
// can run it. Pressures are absolute, not gauge. The gas is air unless you say otherwise.
data Options {
  // the Mach number at the exit
  mach: AboveOne,
  // the gap between the two shaped walls at the throat
  throat_height: Positive,
  // the gap between the flat side plates
  width: Positive,
  // where to write the coordinates, as CSV
  out: cli.File,
  // each supply pressure to try
  pressures: Pressures,
  // 0 for a sharp corner (twice the throat's height by default)
  throat_radius: Radius?,
  // the pressure that the nozzle blows into
  back_pressure: Positive = defaults.back_pressure,
  // the supply's temperature
  temperature: Positive = defaults.temperature,
  // the gas's ratio of specific heats
  gamma: AboveOne = defaults.fluid.gamma,
  // its specific gas constant, in J/(kg K)
  gas_constant: Positive = defaults.fluid.constant,
  // how many characteristics to send toward the wall
  lines: LineCount = defaults.lines,
  // the least gap along x between points (none by default)
  min_step: Positive?,
  // the pressure in the tank when it's full
  tank_pressure: Positive?,
  // the tank's size (none by default)
  tank_volume: Positive?,
  // inflow, at 101.325 kPa and 293.15 K (none by default)
  compressor: Positive?,
  // how long a run must last (10 by default)
  run_time: Positive?,
}
  where tank_pressure is none or tank_volume is not none or compressor is not none,
    "--tank-pressure needs --tank-volume, --compressor or both",
    tank_pressure is not none or (tank_volume is none and compressor is none and run_time is none),
    "--tank-volume, --compressor and --run-time need --tank-pressure"

Options is cli.Cli {
  mach as "--mach M",
  throat_height as "--throat-height MM",
  width as "--width MM",
  out as "-o --out FILE",
  pressures as "SUPPLY_KPA",
  throat_radius as "--throat-radius MM",
  back_pressure as "--back-pressure KPA",
  temperature as "--temperature KELVIN",
  gamma as "--gamma RATIO",
  gas_constant as "--gas-constant R",
  min_step as "--min-step MM",
  tank_pressure as "--tank-pressure KPA",
  tank_volume as "--tank-volume LITERS",
  compressor as "--compressor L_MIN",
  run_time as "--run-time SECONDS"
}

fn Options.tank(self) -> Tank? {
  Tank {
    pressure: try @tank_pressure,
    volume: @tank_volume else 0.0,
    compressor: @compressor else 0.0,
    run_time: @run_time else defaults.run_time,
  }
}

const exit_supply_too_weak: u8 = 1
const exit_rejected: u8 = 3
const exit_not_written: u8 = 4

fn run(options: Options) -> u8 {
  // Every pressure that was given is reported, in order, for the wall that was saved and the tank
  // that was given. The exit code is 0 exactly when one of them is usable.
  claim if succeeds {
    any report.text(_, reported, setup, rows, _) returned _ {
      rows.size == options.pressures.size
        and identical(setup.tank, options.tank())
        and (every at, given in options.pressures {
          identical(rows[at], setup.run(reported, given))
        })
        and (result == 0) == rows.any(row => row.is_usable())
        and save_contour(_, reported) returned _
    }
  }

  // With a least step, the saved points are that far apart. Each is a point of the wall that's
  // saved without one, and no characteristic has lost its own.
  claim before save_contour(_, saved) {
    any Contour.new(_, _) returned designed {
      if options.min_step is some(min_step) {
        Millimeters.from_float(min_step, :ceiling) is some(gap)
          and contour.is_spaced(saved.points, gap)
          and (every point in saved.points { designed.points.has(point) })
          and every number: Int {
            saved.points.count(point => point.characteristic == number)
              == designed.points.count(point => point.characteristic == number)
          }
      } else {
        saved.points == designed.points
      }
    }
  }

  // A wall that has lost any point never comes without a warning. With less than the default lines
  // or radius, the warning is that even a smooth cut may not do.
  claim if succeeds {
    any Contour.new(_, _) returned designed {
      any save_contour(_, saved) returned _ {
        if saved.points != designed.points {
          io.printed() is some(out)
            and (out.contains(warnings.smooth_cut_warning)
              or (out.contains(warnings.straight_cut_warning) and not is_below_defaults(options)))
        }
      }
    }
  }

  fluid = Gas { gamma: options.gamma, constant: options.gas_constant }
  radius = options.throat_radius else defaults.throat_radius(options.throat_height)
  shape = Nozzle(Design {
    gas: fluid,
    mach: options.mach,
    throat_radius: radius / (options.throat_height / 2.0),
    lines: options.lines,
  })

  whole = Contour(shape, options.throat_height)
  wall = if options.min_step is some(step) { whole.thinned(step) } else { copy whole }
  left_out = whole.points.size - wall.points.size
  warning = warnings.text(warnings.Wall {
    lines: options.lines,
    throat_height: options.throat_height,
    throat_radius: radius,
    left_out,
  })

  tunnel = Tunnel {
    gas: fluid,
    mach: options.mach,
    throat_height: options.throat_height,
    width: options.width,
    temperature: options.temperature,
    back_pressure: options.back_pressure,
    tank: options.tank(),
  }

  runs = options.pressures.map(pressure => tunnel.run(wall, pressure))

  save_contour(options.out.path(), wall)
  findings = report.text(shape, wall, tunnel, runs, options.min_step.map(_ => left_out))
  io.with_stdout(add => add("{warning}{findings}"))
  if supply.lowest_usable(runs) is none { exit_supply_too_weak } else { 0 }
}

// This keeps its own figures, so that a slip in defaults.stet can't change the claim too.
spec fn is_below_defaults(options: Options) -> Bool {
  options.lines < 200
    or (options.throat_radius is some(radius) and radius < 2.0 * options.throat_height)
}

// A Contour can only be made from a net that passed its checks, so no other net's is ever saved.
claim never uses files except [save_contour]

fn save_contour(path: Path, wall: Contour) { io.save_or_print(path, add => add(wall.to_csv())) }

fn stop(exit_code: u8, message: Str) -> u8 {
  io.report(exit_code, "nozzle: {system.unquoted_line(message)}")
}

fn main() -> u8 {
  options = cli.read<Options>("nozzle") catch e { return cli.report(e) }
  run(options) catch e {
    match e {
      Flaw(flaw) => stop(exit_rejected, refusals.for_flaw(flaw))
      TooCoarse(sign) => stop(exit_rejected, refusals.for_coarse_net(sign))
      Uncuttable(reason) => stop(exit_rejected, refusals.for_contour(reason))
      StepTooWide(step) => stop(exit_rejected, refusals.for_step(step))
      io.Error(reason) => stop(exit_not_written, "the output wasn't written: {reason}")
    }
  }
}
