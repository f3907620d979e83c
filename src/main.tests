// These tests run the real main on a simulated machine.
import server/scenarios {
  CommandResult, check_all_or_nothing, check_concurrent, read_file, run_command,
}
import ./command/helpers { by_default, characteristic_ends, figure_after, quick, written_points }
import ./ranges { Excess, Exponent, Percentile }

pub fn with_tool(scene: fn()) {
  scenarios.run(main, autostart: false, files: [("wall.csv", "an earlier design\n")], scene)
}

test "the coordinates are written" with scenarios {
  with_tool(() => {
    expect run_command("{quick} --mach 2 800").exit_code == 0
    expect read_file("wall.csv") == """
      x_mm,y_mm,characteristic
      0.000000,5.000000,
      5.719042,6.324263,1
      8.819377,6.985789,2
      12.766722,7.656590,3
      17.831445,8.199646,4
      24.129078,8.428137,5

      """
  })
}

test "the throat's radius is twice its height unless it's given" with scenarios {
  with_tool(() => {
    expect run_command("{quick} --mach 2 --throat-radius 20 800").exit_code == 0
    expect run_command(
      "--mach 2 --throat-height 10 --width 25 --lines 5 -o usual.csv 800"
    ).exit_code == 0
    expect read_file("usual.csv") is some(text) and read_file("wall.csv") == text

    point = written_points()[40]
    expect contour.as_float(point.x).hypot(contour.as_float(point.y) - 25.0).is_near(20.0, 1e-5)
  })
}

test "a rejected design leaves the file alone" with scenarios {
  (arguments, message) = each(
    (
      "--mach 81226988.86008777 --gamma 1.00000000000009 --lines 2",
      "the net is rejected, because characteristics 1 and 2 toward the axis cross.",
    ),
    ("--mach 15", "the net is rejected, because characteristic 1 toward the wall doesn't run"),
    ("--mach 5", "the net is too coarse, because its exit area is off by 12.17%."),
    ("--mach 2 --throat-radius 5000", "the net is too coarse for so long a throat."),
    ("--mach 2 --throat-height 1e-7", "two wall points are less than 0.000001 mm apart."),
    ("--mach 2 --throat-height 1e-5", "rounding to 0.000001 mm spoils the exit's area."),
  )
  with_tool(() => {
    result = run_command("{quick} {arguments} 800")
    expect result.exit_code == 3 and result.stdout == ""
    expect result.stderr.starts_with("nozzle: {message}")
    expect read_file("wall.csv") == "an earlier design\n"
  })
}

test "a net that leans upstream is rejected, with the advice to round its throat" with scenarios {
  design = "{by_default} --mach 6.8 --gamma 1.1"
  with_tool(() => {
    result = run_command("{design} 1e9")
    expect result.exit_code == 3 and result.stdout == ""
    expect result.stderr.ends_with(
      "run downstream. Try a larger --throat-radius, more --lines or a lower --mach.\n"
    )
    expect run_command("{design} --throat-radius 100 1e9").exit_code == 0
  })
}

// The walls are steep enough for lines of either family to lean upstream.
test "taking a steep net's advice gets it accepted, without giving up its speed" (
  speed: Percentile,
  stiffness: Percentile,
  roundness: Percentile,
) with scenarios {
  gas_options = "--mach {6.0 + F64(speed) * 0.008} --gamma {1.05 + F64(stiffness) * 0.0005}"
  design = "{by_default} {gas_options} --lines 40 --throat-radius {F64(roundness - 1) / 50.0} 1e15"
  with_tool(() => {
    refusal = run_command(design)
    expect refusal.exit_code == 3

    lines = if refusal.stderr.contains("more --lines") { "--lines 100" } else { "" }
    radius = if refusal.stderr.contains("larger --throat-radius") {
      "--throat-radius 400"
    } else {
      ""
    }

    expect run_command("{design} {lines} {radius}").exit_code == 0
  })
}

test "an option that's given twice takes its last value" with scenarios {
  with_tool(() => {
    expect run_command("{quick} --mach 3 --mach 2 --lines 6 800")
      == run_command("{by_default} --throat-radius 0 --mach 2 --lines 6 800")
    expect characteristic_ends().size == 6
  })
}

test "a number out of range is refused by its option's name" with scenarios {
  (option, value) = each(
    ("--mach", "1"),
    ("--mach", "nan"),
    ("--gamma", "1"),
    ("--throat-height", "0"),
    ("--throat-height", "1e999"),
    ("--throat-radius", "-1"),
    ("--width", "-25"),
    ("--back-pressure", "0"),
    ("--temperature", "-20"),
    ("--gas-constant", "0"),
    ("--lines", "1"),
    ("--lines", "1001"),
    ("--min-step", "0"),
    ("--min-step", "1e31"),
    ("--tank-pressure", "0"),
    ("--tank-volume", "0"),
    ("--compressor", "-500"),
    ("--run-time", "1e31"),
  )
  with_tool(() => {
    result = run_command("{quick} --mach 2 {option} {value} 800")
    expect result.exit_code == 2 and result.stderr.starts_with("nozzle: {option}")
  })
}

test "a file that can't be written is reported" with scenarios {
  with_tool(() => {
    expect run_command("{quick} --mach 2 --out missing/wall.csv 800") == CommandResult {
      exit_code: 4,
      stderr: "nozzle: the output wasn't written: \"missing/wall.csv\": no such file or folder\n",
    }
  })
}

test "whatever fails, half a wall is never left to be cut" with scenarios {
  with_tool(() => check_all_or_nothing("{quick} --mach 2 800"))
}

test "two runs at once don't mix their walls" with scenarios {
  with_tool(() => check_concurrent("{quick} --mach 2 800", "{quick} --mach 1.5 800"))
}

test "the wall scales with the throat's height, and the mass flow with its area" with scenarios {
  (scale, width) = each((0.25, 40.0), (3.0, 7.0))
  radius = each("", "--throat-radius {20.0 * scale}")
  with_tool(() => {
    expect run_command("{quick} --mach 2 --throat-radius 20 800").exit_code == 0
    usual = characteristic_ends()

    sizes = "--throat-height {10.0 * scale} --width {width} {radius}"
    result = run_command("--mach 2 --lines 5 {sizes} -o wall.csv 800")
    scaled = characteristic_ends()
    for at, point in usual {
      expect F64(scaled[at].x).is_near(F64(point.x) * scale, 2e-6)
      expect F64(scaled[at].y).is_near(F64(point.y) * scale, 2e-6)
    }

    // Fliegner's formula.
    choked = 0.04041 * 800e3 / 293.15.sqrt() * 10.0 * scale * width / 1e6
    expect figure_after(result.stdout, "\n800 ").is_near(choked, choked * 1e-3)
  })
}

test "absurd numbers give a refusal or a report of real numbers" (
  mach: Excess,
  gamma: Excess,
  size: Exponent,
  radius: Exponent,
  heat: Exponent,
  back: Exponent,
  pressure: Exponent,
) with scenarios {
  gas_options = "--gamma {1.0 + 10.0.powi(gamma)} --temperature 1e{heat} --gas-constant 1e{heat}"
  sizes = "--throat-height 1e{size} --throat-radius 1e{radius}"
  pressures = "--back-pressure 1e{back} 800 1e{pressure}"
  with_tool(() => {
    result = run_command("{quick} --mach {1.0 + 10.0.powi(mach)} {gas_options} {sizes} {pressures}")
    expect result.exit_code is 0 | 1 | 3
    expect result.stdout.contains("Yes, the supply") == (result.exit_code == 0)
    expect (read_file("wall.csv") == "an earlier design\n") == (result.exit_code == 3)
    expect not result.stdout.contains("NaN") and not result.stdout.contains("Infinity")
  })
}
