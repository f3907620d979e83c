// Tests of the command line. The command's other tests are in command/, a file for each subject.
import server/scenarios { read_file, run_command }
import ./command/helpers { by_default, characteristic_ends, quick }
import ./ranges { Excess, Exponent }

// Runs the scene on a simulated machine that has the real main, and an earlier design in wall.csv.
pub fn with_tool(scene: fn()) {
  scenarios.run(main, autostart: false, files: [("wall.csv", "an earlier design\n")], scene)
}

test "an option that's given twice takes its last value" with scenarios {
  with_tool(() => {
    expect run_command("{quick} --mach 3 --mach 2 --lines 6 800")
      == run_command("{by_default} --throat-radius 0 --mach 2 --lines 6 800")
    expect characteristic_ends().size == 6
  })
}

test "a number out of range is refused by its option's name" with scenarios {
  (option, value) = each(
    ("--mach", "1"),
    ("--mach", "nan"),
    ("--gamma", "1"),
    ("--throat-height", "0"),
    ("--throat-height", "1e999"),
    ("--throat-radius", "-1"),
    ("--width", "-25"),
    ("--back-pressure", "0"),
    ("--temperature", "-20"),
    ("--gas-constant", "0"),
    ("--lines", "1"),
    ("--lines", "1001"),
    ("--min-step", "0"),
    ("--min-step", "1e31"),
    ("--tank-pressure", "0"),
    ("--tank-volume", "0"),
    ("--compressor", "-500"),
    ("--run-time", "1e31"),
  )
  with_tool(() => {
    result = run_command("{quick} --mach 2 {option} {value} 800")
    expect result.exit_code == 2 and result.stderr.starts_with("nozzle: {option}")
  })
}

test "absurd numbers give a refusal or a report of real numbers" (
  mach: Excess,
  gamma: Excess,
  size: Exponent,
  radius: Exponent,
  heat: Exponent,
  back: Exponent,
  pressure: Exponent,
) with scenarios {
  gas_options = "--gamma {1.0 + 10.0.powi(gamma)} --temperature 1e{heat} --gas-constant 1e{heat}"
  sizes = "--throat-height 1e{size} --throat-radius 1e{radius}"
  pressures = "--back-pressure 1e{back} 800 1e{pressure}"
  with_tool(() => {
    result = run_command("{quick} --mach {1.0 + 10.0.powi(mach)} {gas_options} {sizes} {pressures}")
    expect result.exit_code is 0 | 1 | 3
    expect result.stdout.contains("Yes, the supply") == (result.exit_code == 0)
    expect (read_file("wall.csv") == "an earlier design\n") == (result.exit_code == 3)
    expect not result.stdout.contains("NaN") and not result.stdout.contains("Infinity")
  })
}
