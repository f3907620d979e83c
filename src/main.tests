// Tests of the command line. The command's other tests are in command/, a file for each subject.
import server/scenarios { CommandResult, read_file, run_command }
import ./command/helpers { by_default, characteristic_ends, quick }
import ./ranges { Excess, Exponent }

// Runs the scene on a simulated machine that has the real main, and an earlier design in wall.csv.
pub fn with_tool(scene: fn()) {
  scenarios.run(main, autostart: false, files: [("wall.csv", "an earlier design\n")], scene)
}

test "the help gives each option and its default" with scenarios {
  expected = """
    usage: nozzle [options] SUPPLY_KPA...
    Shapes a flat supersonic nozzle, writes its cutting coordinates, and says which supply pressures
    can run it. Pressures are absolute, not gauge. The gas is air unless you say otherwise.
      SUPPLY_KPA            each supply pressure to try
      --mach M              the Mach number at the exit (required)
      --throat-height MM    the gap between the two shaped walls at the throat (required)
      --width MM            the gap between the flat side plates (required)
      -o, --out FILE        where to write the coordinates, as CSV (required)
      --throat-radius MM    0 for a sharp corner (twice the throat's height by default)
      --back-pressure KPA   the pressure that the nozzle blows into (101.325 by default)
      --temperature KELVIN  the supply's temperature (293.15 by default)
      --gamma RATIO         the gas's ratio of specific heats (1.4 by default)
      --gas-constant R      its specific gas constant, in J/(kg K) (287.05 by default)
      --lines N             how many characteristics to send toward the wall (2 to 1000) (200 by default)
      --min-step MM         the least gap along x between points (none by default)
      --tank-pressure KPA   the pressure in the tank when it's full
      --tank-volume LITERS  the tank's size (none by default)
      --compressor L_MIN    inflow, at 101.325 kPa and 293.15 K (none by default)
      --run-time SECONDS    how long a run must last (10 by default)
      -h, --help

    """
  with_tool(() => {
    expect run_command("--help") == CommandResult { stdout: expected }
  })
}

test "an option that's given twice takes its last value" with scenarios {
  with_tool(() => {
    expect run_command("{quick} --mach 3 --mach 2 --lines 6 800")
      == run_command("{by_default} --throat-radius 0 --mach 2 --lines 6 800")
    expect characteristic_ends().size == 6
  })
}

test "a number out of range is refused by its option's name" with scenarios {
  (option, value) = each(
    ("--mach", "1"),
    ("--mach", "nan"),
    ("--gamma", "1"),
    ("--throat-height", "0"),
    ("--throat-height", "1e999"),
    ("--throat-radius", "-1"),
    ("--width", "-25"),
    ("--back-pressure", "0"),
    ("--temperature", "-20"),
    ("--gas-constant", "0"),
    ("--lines", "1"),
    ("--lines", "1001"),
    ("--min-step", "0"),
    ("--min-step", "1e31"),
    ("--tank-pressure", "0"),
    ("--tank-volume", "0"),
    ("--compressor", "-500"),
    ("--run-time", "1e31"),
  )
  with_tool(() => {
    result = run_command("{quick} --mach 2 {option} {value} 800")
    expect result.exit_code == 2 and result.stderr.starts_with("nozzle: {option}")
  })
}

test "a run that's refused or can't be saved makes no file" with scenarios {
  (options, exit_code, reason) = each(
    ("--tank-pressure 1000", 2, "--tank-volume"),
    ("--min-step 0.093223", 3, "0.093222"),
    ("--mach 5 --lines 5 --throat-radius 0", 3, "coarse"),
    ("--throat-height 1e-7", 3, "--throat-height"),
    ("--out missing/wall.csv", 4, "missing/wall.csv"),
  )
  with_tool(() => {
    result = run_command("{by_default} --mach 2 --out new.csv {options} 800")
    expect Int(result.exit_code) == exit_code and result.stdout == ""
    expect result.stderr.contains(reason)
    expect read_file("new.csv") is none and read_file("missing/wall.csv") is none
  })
}

test "absurd numbers give a refusal or a report of real numbers" (
  mach: Excess,
  gamma: Excess,
  size: Exponent,
  radius: Exponent,
  heat: Exponent,
  back: Exponent,
  pressure: Exponent,
) with scenarios {
  gas_options = "--gamma {1.0 + 10.0.powi(gamma)} --temperature 1e{heat} --gas-constant 1e{heat}"
  sizes = "--throat-height 1e{size} --throat-radius 1e{radius}"
  pressures = "--back-pressure 1e{back} 800 1e{pressure}"
  with_tool(() => {
    result = run_command("{quick} --mach {1.0 + 10.0.powi(mach)} {gas_options} {sizes} {pressures}")
    expect result.exit_code is 0 | 1 | 3
    expect result.stdout.contains("Yes, the supply") == (result.exit_code == 0)
    expect (read_file("wall.csv") == "an earlier design\n") == (result.exit_code == 3)
    expect not result.stdout.contains("NaN") and not result.stdout.contains("Infinity")
  })
}
