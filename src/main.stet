import cli
import io
import system
import ./contour { Contour, Uncuttable }
import ./gas { AboveOne, Gas, Positive }
import ./net { Flaw }
import ./nozzle { Design, LineCount, Nozzle, TooCoarse }
import ./refusals

// Shapes a flat supersonic nozzle, and writes its cutting coordinates.
data Options {
  mach: AboveOne,                   // the Mach number at the exit
  throat_height: Positive,          // the gap between the two shaped walls at the throat
  out: cli.File,                    // where to write the coordinates, as CSV
  gamma: AboveOne = 1.4,            // the gas's ratio of specific heats
  gas_constant: Positive = 287.05,  // its specific gas constant, in J/(kg K)
  lines: LineCount = 100,           // how many characteristics to send toward the wall
}

Options is cli.Cli {
  mach as "--mach M",
  throat_height as "--throat-height MM",
  out as "-o --out FILE",
  gamma as "--gamma RATIO",
  gas_constant as "--gas-constant R"
}

const exit_rejected: u8 = 3
const exit_not_written: u8 = 4

fn run(options: Options) -> u8 {
  fluid = Gas { gamma: options.gamma, constant: options.gas_constant }
  shape = Nozzle(Design { gas: fluid, mach: options.mach, lines: options.lines })
  wall = Contour(shape, options.throat_height)
  save_contour(options.out.path(), wall)
  0
}

// A Contour can only be made from a net that passed its checks, so no other net's is ever saved.
claim never uses files except [save_contour]

fn save_contour(path: Path, wall: Contour) { io.save_or_print(path, add => add(wall.to_csv())) }

fn stop(exit_code: u8, message: Str) -> u8 {
  io.report(exit_code, "nozzle: {system.unquoted_line(message)}")
}

fn main() -> u8 {
  options = cli.read<Options>("nozzle") catch e { return cli.report(e) }
  run(options) catch e {
    match e {
      Flaw(flaw) => stop(exit_rejected, refusals.for_flaw(flaw))
      TooCoarse(sign) => stop(exit_rejected, refusals.for_coarse_net(sign))
      Uncuttable(reason) => stop(exit_rejected, refusals.for_contour(reason))
      io.Error(reason) => stop(exit_not_written, "the coordinates weren't written: {reason}")
    }
  }
}
