// These tests run the real main on a simulated machine.
import server/scenarios {
  CommandResult, check_all_or_nothing, check_concurrent, read_file, run_command,
}
import ./command/helpers {
  by_default, characteristic_ends, figure_after, mach_two_summary, printed_after, quick,
  written_points,
}
import ./ranges { Excess, Exponent, Percentile }
import ./shock_model { model_match, model_shock, model_start_of_both }
import ./tank_model { TankModel }

pub fn with_tool(scene: fn()) {
  scenarios.run(main, autostart: false, files: [("wall.csv", "an earlier design\n")], scene)
}

test "the coordinates are written" with scenarios {
  with_tool(() => {
    expect run_command("{quick} --mach 2 800").exit_code == 0
    expect read_file("wall.csv") == """
      x_mm,y_mm,characteristic
      0.000000,5.000000,
      5.719042,6.324263,1
      8.819377,6.985789,2
      12.766722,7.656590,3
      17.831445,8.199646,4
      24.129078,8.428137,5

      """
  })
}

test "the throat's radius is twice its height unless it's given" with scenarios {
  with_tool(() => {
    expect run_command("{quick} --mach 2 --throat-radius 20 800").exit_code == 0
    expect run_command(
      "--mach 2 --throat-height 10 --width 25 --lines 5 -o usual.csv 800"
    ).exit_code == 0
    expect read_file("usual.csv") is some(text) and read_file("wall.csv") == text

    point = written_points()[40]
    expect contour.as_float(point.x).hypot(contour.as_float(point.y) - 25.0).is_near(20.0, 1e-5)
  })
}

test "each pressure gets a row, in the order given" with scenarios {
  expected = """
    WARNING: a wall from only 5 characteristics may leave the flow uneven.
    Use --lines 50 or more if you'll cut a smooth curve, or 200 if you'll cut straight.

    Flat nozzle for Mach 2, from 5 characteristics
      length             24.13 mm
      exit height        16.86 mm (0.111% from the exact area)
      steepest wall      13.19 degrees
      exit temperature   162.9 K

    Supply pressures for a back pressure of 101.325 kPa, all absolute
      throat chokes at   111.5 kPa
      shock leaves above 176.2 kPa
      open jet needs     317.2 kPa
      jet is matched at  792.8 kPa

     kPa     kg/s  verdict   flow
     800   0.4721  usable    matched, with no shock
      90        0  UNUSABLE  none, as it isn't above the back pressure
     105  0.03964  UNUSABLE  subsonic throughout
     150  0.08852  UNUSABLE  shock inside at x = 11.01 mm, Mach 1.831
     200   0.1180  usable    strong shocks at the lip; an open jet may separate
     500   0.2951  usable    oblique shocks outside the exit
    1000   0.5901  usable    expands further outside the exit

    Yes, the supply can run this nozzle. Its lowest usable pressure is 200 kPa.
    An open jet may separate at that pressure. The lowest that holds one is 500 kPa.

    """
  with_tool(() => {
    expect run_command("{quick} --mach 2 800 90 105 150 200 500 1000")
      == CommandResult { stdout: expected }
  })
}

test "a Yes that may separate names the lowest pressure that holds an open jet" with scenarios {
  expected = """
    {mach_two_summary}
    kPa     kg/s  verdict   flow
    105  0.03964  UNUSABLE  subsonic throughout
    150  0.08852  UNUSABLE  shock inside at x = 14.10 mm, Mach 1.831
    200   0.1180  usable    strong shocks at the lip; an open jet may separate
    500   0.2951  usable    oblique shocks outside the exit
    800   0.4721  usable    matched, with no shock

    Yes, the supply can run this nozzle. Its lowest usable pressure is 200 kPa.
    An open jet may separate at that pressure. The lowest that holds one is 500 kPa.

    """
  with_tool(() => {
    expect run_command("{by_default} --mach 2 105 150 200 500 800")
      == CommandResult { stdout: expected }
  })
}

test "if no pressure holds an open jet, a Yes says what one needs" with scenarios {
  expected = """
    {mach_two_summary}
    kPa    kg/s  verdict  flow
    200  0.1180  usable   strong shocks at the lip; an open jet may separate
    300  0.1770  usable   strong shocks at the lip; an open jet may separate

    Yes, the supply can run this nozzle. Its lowest usable pressure is 200 kPa.
    An open jet may separate at every usable pressure, and needs more than 317.2 kPa.

    """
  with_tool(() => {
    expect run_command("{by_default} --mach 2 200 300") == CommandResult { stdout: expected }
  })
}

test "the pressure that holds an open jet is found in any order, however close" with scenarios {
  expected = """
    {mach_two_summary}
      kPa    kg/s  verdict  flow
      800  0.4721  usable   matched, with no shock
    317.2  0.1872  usable   oblique shocks outside the exit
    317.1  0.1871  usable   strong shocks at the lip; an open jet may separate

    Yes, the supply can run this nozzle. Its lowest usable pressure is 317.1 kPa.
    An open jet may separate at that pressure. The lowest that holds one is 317.2 kPa.

    """
  with_tool(() => {
    expect run_command("{by_default} --mach 2 800 317.2 317.1")
      == CommandResult { stdout: expected }
  })
}

test "at a low speed an open jet needs no more than the shock does, and Yes stands alone"
    with scenarios {
  expected = """
    Flat nozzle for Mach 1.3, from 200 characteristics
      length             9.234 mm
      exit height        10.66 mm (0.000% from the exact area)
      steepest wall      3.085 degrees
      exit temperature   219.1 K

    Supply pressures for a back pressure of 101.325 kPa, all absolute
      throat chokes at   146.2 kPa
      shock leaves above 155.6 kPa
      open jet needs     155.6 kPa
      jet is matched at  280.7 kPa

    kPa     kg/s  verdict   flow
    150  0.08852  UNUSABLE  shock inside at x = 3.918 mm, Mach 1.218
    156  0.09206  usable    oblique shocks outside the exit

    Yes, the supply can run this nozzle. Its lowest usable pressure is 156 kPa.

    """
  with_tool(() => {
    expect run_command("{by_default} --mach 1.3 150 156") == CommandResult { stdout: expected }
  })
}

test "a No stands alone, though the report gives what an open jet needs" with scenarios {
  expected = """
    Flat nozzle for Mach 5, from 200 characteristics
      length             780.4 mm
      exit height        250.0 mm (0.008% from the exact area)
      steepest wall      35.72 degrees
      exit temperature   48.86 K

    Supply pressures for a back pressure of 101.325 kPa, all absolute
      throat chokes at   101.4 kPa
      shock leaves above 1849 kPa
      open jet needs     21445 kPa
      jet is matched at  53610 kPa

     kPa    kg/s  verdict   flow
    1500  0.8852  UNUSABLE  shock inside at x = 369.5 mm, Mach 4.783

    No, the supply can't run this nozzle, which needs more than 1849 kPa.

    """
  with_tool(() => {
    expect run_command("{by_default} --mach 5 1500")
      == CommandResult { exit_code: 1, stdout: expected }
  })
}

test "a coarse net's warning says how many lines each kind of cut takes" with scenarios {
  expected = """
    WARNING: a wall from only 20 characteristics may leave the flow uneven.
    Use --lines 50 or more if you'll cut a smooth curve, or 200 if you'll cut straight.

    Flat nozzle for Mach 3, from 20 characteristics
      length             97.12 mm
      exit height        42.38 mm (0.071% from the exact area)
      steepest wall      23.54 degrees
      exit temperature   104.7 K

    Supply pressures for a back pressure of 10 kPa, all absolute
      throat chokes at   10.13 kPa
      shock leaves above 35.57 kPa
      open jet needs     147.0 kPa
      jet is matched at  367.3 kPa

    kPa     kg/s  verdict   flow
     30  0.01770  UNUSABLE  shock inside at x = 52.25 mm, Mach 2.851
    147  0.08675  usable    oblique shocks outside the exit

    Yes, the supply can run this nozzle. Its lowest usable pressure is 147 kPa.

    """
  with_tool(() => {
    expect run_command("{by_default} --mach 3 --back-pressure 10 --lines 20 30 147")
      == CommandResult { stdout: expected }
  })
}

test "a net gets a warning unless it has the 50 lines that were found to be enough" with scenarios {
  (lines, opening) = each((49, "WARNING: a wall from only 49 "), (50, "Flat nozzle"))
  with_tool(() => {
    result = run_command("{quick} --mach 2 --lines {lines} 800")
    expect result.exit_code == 0 and result.stdout.starts_with(opening)
  })
}

test "the exit's area error is that of the rounded coordinates" with scenarios {
  with_tool(() => {
    // The throat and the lip are 50 and 84 millionths of a millimeter high, and not 50 and 84.375.
    result = run_command("{quick} --mach 2 --lines 50 --throat-height 0.0001 800")
    expect result.stdout.contains("0.0001680 mm (0.444% from the exact area)")
  })
}

test "a supply that's too weak exits with 1, and still gets its coordinates" with scenarios {
  with_tool(() => {
    result = run_command("--mach 2 --throat-height 10 --width 25 --lines 5 -o wall.csv 150 176.1")
    expect result.exit_code == 1
    expect result.stdout.ends_with(
      "No, the supply can't run this nozzle, which needs more than 176.2 kPa.\n"
    )
    expect read_file("wall.csv") is some(text) and text.starts_with("x_mm")
  })
}

test "the figure to exceed clears the choking pressure too, a hair above Mach 1" with scenarios {
  design = "--mach 1.00000001 --lines 2 --throat-height 100 --width 1 -o wall.csv"
  with_tool(() => {
    result = run_command("{design} --back-pressure 100.00374346490037 189.3000000001")
    expect result.exit_code == 1 and result.stdout.contains("shock leaves above 189.4 kPa")
  })
}

test "the gas, its temperature and the back pressure are all used" with scenarios {
  helium = "--gamma 1.6666666667 --gas-constant 2077 --temperature 300 --back-pressure 25"
  with_tool(() => {
    result = run_command("{quick} --mach 3 --lines 20 {helium} 800")
    expect result.stdout.contains("exit height        30.01 mm")
    expect result.stdout.contains("exit temperature   75.00 K")
    expect result.stdout.contains("800  0.1840  usable   matched")
  })
}

test "a rejected design leaves the file alone" with scenarios {
  (arguments, message) = each(
    (
      "--mach 81226988.86008777 --gamma 1.00000000000009 --lines 2",
      "the net is rejected, because characteristics 1 and 2 toward the axis cross.",
    ),
    ("--mach 15", "the net is rejected, because characteristic 1 toward the wall doesn't run"),
    ("--mach 5", "the net is too coarse, because its exit area is off by 12.17%."),
    ("--mach 2 --throat-radius 5000", "the net is too coarse for so long a throat."),
    ("--mach 2 --throat-height 1e-7", "two wall points are less than 0.000001 mm apart."),
    ("--mach 2 --throat-height 1e-5", "rounding to 0.000001 mm spoils the exit's area."),
  )
  with_tool(() => {
    result = run_command("{quick} {arguments} 800")
    expect result.exit_code == 3 and result.stdout == ""
    expect result.stderr.starts_with("nozzle: {message}")
    expect read_file("wall.csv") == "an earlier design\n"
  })
}

test "a net that leans upstream is rejected, with the advice to round its throat" with scenarios {
  design = "{by_default} --mach 6.8 --gamma 1.1"
  with_tool(() => {
    result = run_command("{design} 1e9")
    expect result.exit_code == 3 and result.stdout == ""
    expect result.stderr.ends_with(
      "run downstream. Try a larger --throat-radius, more --lines or a lower --mach.\n"
    )
    expect run_command("{design} --throat-radius 100 1e9").exit_code == 0
  })
}

// The walls are steep enough for lines of either family to lean upstream.
test "taking a steep net's advice gets it accepted, without giving up its speed" (
  speed: Percentile,
  stiffness: Percentile,
  roundness: Percentile,
) with scenarios {
  gas_options = "--mach {6.0 + F64(speed) * 0.008} --gamma {1.05 + F64(stiffness) * 0.0005}"
  design = "{by_default} {gas_options} --lines 40 --throat-radius {F64(roundness - 1) / 50.0} 1e15"
  with_tool(() => {
    refusal = run_command(design)
    expect refusal.exit_code == 3

    lines = if refusal.stderr.contains("more --lines") { "--lines 100" } else { "" }
    radius = if refusal.stderr.contains("larger --throat-radius") {
      "--throat-radius 400"
    } else {
      ""
    }

    expect run_command("{design} {lines} {radius}").exit_code == 0
  })
}

test "an option that's given twice takes its last value" with scenarios {
  with_tool(() => {
    expect run_command("{quick} --mach 3 --mach 2 --lines 6 800")
      == run_command("{by_default} --throat-radius 0 --mach 2 --lines 6 800")
    expect characteristic_ends().size == 6
  })
}

test "a number out of range is refused by its option's name" with scenarios {
  (option, value) = each(
    ("--mach", "1"),
    ("--mach", "nan"),
    ("--gamma", "1"),
    ("--throat-height", "0"),
    ("--throat-height", "1e999"),
    ("--throat-radius", "-1"),
    ("--width", "-25"),
    ("--back-pressure", "0"),
    ("--temperature", "-20"),
    ("--gas-constant", "0"),
    ("--lines", "1"),
    ("--lines", "1001"),
    ("--min-step", "0"),
    ("--min-step", "1e31"),
    ("--tank-pressure", "0"),
    ("--tank-volume", "0"),
    ("--compressor", "-500"),
    ("--run-time", "1e31"),
  )
  with_tool(() => {
    result = run_command("{quick} --mach 2 {option} {value} 800")
    expect result.exit_code == 2 and result.stderr.starts_with("nozzle: {option}")
  })
}

test "a file that can't be written is reported" with scenarios {
  with_tool(() => {
    expect run_command("{quick} --mach 2 --out missing/wall.csv 800") == CommandResult {
      exit_code: 4,
      stderr: "nozzle: the output wasn't written: \"missing/wall.csv\": no such file or folder\n",
    }
  })
}

test "whatever fails, half a wall is never left to be cut" with scenarios {
  with_tool(() => check_all_or_nothing("{quick} --mach 2 800"))
}

test "two runs at once don't mix their walls" with scenarios {
  with_tool(() => check_concurrent("{quick} --mach 2 800", "{quick} --mach 1.5 800"))
}

// Each is a supply pressure, as a share of the one that starts the nozzle or holds an open jet.
table Supply | share: F64 {
  far_short  | 0.1
  short      | 0.9
  just_short | 0.999999
  just_past  | 1.000001
  far_past   | 10.0
}

type Supplies = List<Supply> where 1 <= it.size <= 4

test "the marks, the figure to exceed, the verdict and the exit code agree with a model" (
  speed: Percentile,
  stiffness: Percentile,
  roundness: Percentile,
  back: Percentile,
  supplies: Supplies,
) with scenarios {
  (mach, gamma) = (1.1 + F64(speed) * 0.02, 1.25 + F64(stiffness) * 0.0045)
  gas_options = "--mach {mach} --gamma {gamma} --back-pressure {back}"
  design = "{gas_options} --throat-height 20 --throat-radius {roundness} --width 25 --lines 12"
  with_tool(() => {
    expect run_command("{design} -o wall.csv 1e6").exit_code == 0
    start = F64(back) * model_start_of_both(gamma, mach, written_points())
    pressures = supplies.map(drawn => "{start * drawn.share}")

    result = run_command("{design} -o wall.csv {pressures.join(" ")}")
    rows = result.stdout.lines()
      .map(line => line.words().list())
      .filter(words => words.size > 3 and words[0].to_float() is not none)
    expect rows.map(words => "{words[0]}") == pressures
    for at, drawn in supplies {
      expect rows[at][2] == if drawn.share > 1.0 { "usable" } else { "UNUSABLE" }
    }

    shown = figure_after(result.stdout, "shock leaves above")
    expect start * (1.0 - 1e-9) <= shown <= start * 1.0011
    if supplies.filter(drawn => drawn.share > 1.0).min_by(drawn => drawn.share) is some(lowest) {
      expect result.exit_code == 0 and result.stdout.contains("\nYes, ")
      expect figure_after(result.stdout, "lowest usable pressure is") == start * lowest.share
    } else {
      expect result.exit_code == 1 and result.stdout.contains("\nNo, ")
      expect figure_after(result.stdout, "needs more than") == shown
    }
  })
}

test "what the report says of an open jet agrees with a model" (
  speed: Percentile,
  stiffness: Percentile,
  back: Percentile,
  supplies: Supplies,
) with scenarios {
  (mach, gamma) = (1.1 + F64(speed) * 0.02, 1.25 + F64(stiffness) * 0.0045)
  design = "{by_default} --mach {mach} --gamma {gamma} --back-pressure {back} --lines 12"
  with_tool(() => {
    expect run_command("{design} 1e6").exit_code == 0
    start = F64(back) * model_start_of_both(gamma, mach, written_points())
    needed = max(start, 0.4 * F64(back) * model_match(gamma, mach))
    pressures = supplies.map(drawn => needed * drawn.share)

    report_text = run_command("{design} {pressures.map(kpa => "{kpa}").join(" ")}").stdout
    shown = figure_after(report_text, "open jet needs")
    expect needed * (1.0 - 1e-9) <= shown <= needed * 1.0011
    if needed == start {
      expect shown == figure_after(report_text, "shock leaves above")
    }

    separating = pressures.count(kpa => start < kpa < needed)
    expect report_text.count("; an open jet may separate\n") == separating

    last_line = report_text.lines().last() else panic("nothing was printed")
    if separating == 0 {
      expect last_line.starts_with("Yes, ") or last_line.starts_with("No, ")
    } else if pressures.filter(kpa => kpa > needed).min() is some(lowest) {
      expect last_line
        == "An open jet may separate at that pressure. The lowest that holds one is {lowest} kPa."
    } else {
      expect last_line.starts_with("An open jet may separate at every usable pressure, and ")
      expect figure_after(last_line, "needs more than") == shown
    }
  })
}

test "the report's length, height and area error describe the file" (
  speed: Percentile,
  roundness: Percentile,
  size: Percentile,
) with scenarios {
  mach = 1.2 + F64(speed) * 0.015
  height = 10.0.pow(F64(size) / 16.0 - 3.3)
  sizes = "--throat-height {height} --throat-radius {height * F64(roundness - 1) / 20.0}"
  with_tool(() => {
    report_text = run_command("{quick} --mach {mach} {sizes} --lines 12 800").stdout
    points = written_points()
    (throat, lip) = (points[0], points[points.size - 1])
    expect (figure_after(report_text, "length") / F64(lip.x)).is_near(1.0, 5e-4)
    expect (figure_after(report_text, "exit height") / F64(lip.y)).is_near(2.0, 1e-3)

    error = F64(lip.y) / F64(throat.y) / model_shock(1.4, mach, mach).0 - 1.0
    expect report_text.contains("({(error.abs() * 100.0).to_fixed(3)}% from the exact area)")
  })
}

test "the wall scales with the throat's height, and the mass flow with its area" with scenarios {
  (scale, width) = each((0.25, 40.0), (3.0, 7.0))
  radius = each("", "--throat-radius {20.0 * scale}")
  with_tool(() => {
    expect run_command("{quick} --mach 2 --throat-radius 20 800").exit_code == 0
    usual = characteristic_ends()

    sizes = "--throat-height {10.0 * scale} --width {width} {radius}"
    result = run_command("--mach 2 --lines 5 {sizes} -o wall.csv 800")
    scaled = characteristic_ends()
    for at, point in usual {
      expect F64(scaled[at].x).is_near(F64(point.x) * scale, 2e-6)
      expect F64(scaled[at].y).is_near(F64(point.y) * scale, 2e-6)
    }

    // Fliegner's formula.
    choked = 0.04041 * 800e3 / 293.15.sqrt() * 10.0 * scale * width / 1e6
    expect figure_after(result.stdout, "\n800 ").is_near(choked, choked * 1e-3)
  })
}

test "absurd numbers give a refusal or a report of real numbers" (
  mach: Excess,
  gamma: Excess,
  size: Exponent,
  radius: Exponent,
  heat: Exponent,
  back: Exponent,
  pressure: Exponent,
) with scenarios {
  gas_options = "--gamma {1.0 + 10.0.powi(gamma)} --temperature 1e{heat} --gas-constant 1e{heat}"
  sizes = "--throat-height 1e{size} --throat-radius 1e{radius}"
  pressures = "--back-pressure 1e{back} 800 1e{pressure}"
  with_tool(() => {
    result = run_command("{quick} --mach {1.0 + 10.0.powi(mach)} {gas_options} {sizes} {pressures}")
    expect result.exit_code is 0 | 1 | 3
    expect result.stdout.contains("Yes, the supply") == (result.exit_code == 0)
    expect (read_file("wall.csv") == "an earlier design\n") == (result.exit_code == 3)
    expect not result.stdout.contains("NaN") and not result.stdout.contains("Infinity")
  })
}

test "a tank's options are refused unless they describe a tank" with scenarios {
  given = each(
    "--tank-pressure 1000",
    "--tank-pressure 1000 --run-time 5",
    "--tank-volume 270",
    "--compressor 500",
    "--run-time 10",
    "--tank-volume 270 --compressor 500 --run-time 5",
  )
  with_tool(() => {
    result = run_command("{by_default} --mach 2 {given} 500")
    expect result.exit_code == 2 and result.stdout == ""
    expect result.stderr.contains("--tank-pressure")
    expect read_file("wall.csv") == "an earlier design\n"
  })
}

test "a tank never changes the coordinates, even if it's too small" with scenarios {
  with_tool(() => {
    expect run_command("{quick} --mach 2 -o usual.csv 800").exit_code == 0
    expect run_command("{quick} --mach 2 --tank-pressure 1000 --tank-volume 270 800").exit_code == 1
    expect read_file("wall.csv") == read_file("usual.csv")
  })
}

test "there's no Yes if one pressure starts the nozzle and only another lasts" with scenarios {
  with_tool(() => {
    result = run_command("{quick} --mach 2 --tank-pressure 1000 --tank-volume 270 800 150")
    expect result.stdout.contains("800   0.4721   0.9709  SHORT     matched, with no shock\n")
    expect result.stdout.contains("150  0.08852        -  UNUSABLE  shock inside")
    expect result.stdout.ends_with("\n\nNo, the supply can't run this nozzle for 10 s.\n")
    expect result.exit_code == 1
  })
}

test "the seconds are compared with the run time before they're rounded" with scenarios {
  (run_time, mark, exit_code) = each(("0.97093", "usable", 0), ("0.97094", "SHORT", 1))
  with_tool(() => {
    result = run_command(
      "{quick} --mach 2 --tank-pressure 1000 --tank-volume 270 --run-time {run_time} 800"
    )
    expect result.stdout.contains(" 0.9709  {mark} ") and Int(result.exit_code) == exit_code
    expect result.stdout.contains(" run this nozzle for {run_time} s.")
  })
}

test "a compressor that could keep up at any pressure lasts below the tank's" with scenarios {
  expected = """
    {mach_two_summary}  supply lasts below 160.0 kPa

    kPa     kg/s  seconds  verdict   flow
    105  0.03964        -  UNUSABLE  subsonic throughout
    150  0.08852        -  UNUSABLE  shock inside at x = 14.10 mm, Mach 1.831

    No, the supply can't run this nozzle, which needs more than 176.2 kPa.

    """
  with_tool(() => {
    expect run_command("{by_default} --mach 2 --tank-pressure 160 --compressor 6000 105 150")
      == CommandResult { exit_code: 1, stdout: expected }
  })
}

test "a pressure that only just lasts is usable" with scenarios {
  expected = """
    {mach_two_summary}  supply lasts below 500.0 kPa

    kPa     kg/s  seconds  verdict  flow
    500  0.01697    10.00  usable   oblique shocks outside the exit

    Yes, the supply can run this nozzle for 10 s. Its lowest usable pressure is 500 kPa.

    """
  with_tool(() => {
    expect run_command(
      "{by_default} --mach 2 --width 1.438 --tank-pressure 900 --tank-volume 50 500"
    ) == CommandResult { stdout: expected }
  })
}

test "however large a tank is, it only lasts short of its own pressure" with scenarios {
  with_tool(() => {
    result = run_command("{quick} --mach 2 --tank-pressure 1000 --tank-volume 1e30 800")
    expect result.stdout.contains("  supply lasts below 999.9 kPa\n")
  })
}

test "each SHORT row is told what would make it last" with scenarios {
  expected = """
    {mach_two_summary}  supply lasts below 291.9 kPa

     kPa     kg/s  seconds  verdict   flow
     150  0.08852        -  UNUSABLE  shock inside at x = 14.10 mm, Mach 1.831
     200   0.1180    16.97  usable    strong shocks at the lip; an open jet may separate
     350   0.2065    7.580  SHORT     oblique shocks outside the exit
     800   0.4721   0.9920  SHORT     matched, with no shock
    1000   0.5901        0  SHORT     expands further outside the exit

    350 kPa takes a tank of 356.2 liters or more, or a width of 19.24 mm or less.
    800 kPa takes a tank of 2722 liters or more, or a width of 2.958 mm or less.
    1000 kPa isn't below the tank's pressure.

    Yes, the supply can run this nozzle for 10 s. Its lowest usable pressure is 200 kPa.
    An open jet may separate at every usable pressure, and needs more than 317.2 kPa.

    """
  source = "--tank-pressure 1000 --tank-volume 270 --compressor 500"
  with_tool(() => {
    expect run_command("{by_default} --mach 2 {source} 150 200 350 800 1000")
      == CommandResult { stdout: expected }
  })
}

test "a shorter run lets a pressure that holds an open jet last" with scenarios {
  expected = """
    {mach_two_summary}  supply lasts below 352.3 kPa

    kPa    kg/s  seconds  verdict  flow
    800  0.4721   0.9920  SHORT    matched, with no shock
    350  0.2065    7.580  usable   oblique shocks outside the exit
    200  0.1180    16.97  usable   strong shocks at the lip; an open jet may separate

    800 kPa takes a tank of 2042 liters or more, or a width of 3.767 mm or less.

    Yes, the supply can run this nozzle for 7.5 s. Its lowest usable pressure is 200 kPa.
    An open jet may separate at that pressure. The lowest that holds one is 350 kPa.

    """
  source = "--tank-pressure 1000 --tank-volume 270 --compressor 500"
  with_tool(() => {
    expect run_command("{by_default} --mach 2 {source} --run-time 7.5 800 350 200")
      == CommandResult { stdout: expected }
  })
}

test "a No gets its advice too, in the rows' order and with their repeats" with scenarios {
  expected = """
    {mach_two_summary}  supply lasts below 60.38 kPa

    kPa    kg/s  seconds  verdict   flow
    800  0.4721  0.08990  SHORT     matched, with no shock
    100       0        -  UNUSABLE  none, as it isn't above the back pressure
    500  0.2951   0.5753  SHORT     oblique shocks outside the exit
    800  0.4721  0.08990  SHORT     matched, with no shock
    950  0.5606        0  SHORT     expands further outside the exit

    800 kPa takes a tank of 5562 liters or more, or a width of 0.2247 mm or less.
    500 kPa takes a tank of 869.1 liters or more, or a width of 1.438 mm or less.
    800 kPa takes a tank of 5562 liters or more, or a width of 0.2247 mm or less.
    950 kPa isn't below the tank's pressure.

    No, the supply can't run this nozzle for 10 s.

    """
  source = "--tank-pressure 900 --tank-volume 50"
  with_tool(() => {
    expect run_command("{by_default} --mach 2 {source} 800 100 500 800 950")
      == CommandResult { exit_code: 1, stdout: expected }
  })
}

test "a compressor alone is steady, or lasts no time" with scenarios {
  expected = """
    Flat nozzle for Mach 2, from 200 characteristics
      length             5.898 mm
      exit height        3.375 mm (0.000% from the exact area)
      steepest wall      12.95 degrees
      exit temperature   162.9 K

    Supply pressures for a back pressure of 101.325 kPa, all absolute
      throat chokes at   111.5 kPa
      shock leaves above 176.2 kPa
      open jet needs     317.2 kPa
      jet is matched at  792.8 kPa
      supply lasts below 510.1 kPa

    kPa      kg/s  seconds  verdict  flow
    400  0.009442   steady  usable   oblique shocks outside the exit
    800   0.01888        0  SHORT    matched, with no shock

    800 kPa takes a tank of 9674 liters or more, or a width of 3.188 mm or less.

    Yes, the supply can run this nozzle for 600 s. Its lowest usable pressure is 400 kPa.

    """
  source = "--tank-pressure 850 --compressor 600 --run-time 600"
  with_tool(() => {
    expect run_command("--mach 2 --throat-height 2 --width 5 -o wall.csv {source} 400 800")
      == CommandResult { stdout: expected }
  })
}

test "the tank and the compressor hold the chosen gas" with scenarios {
  expected = """
    Flat nozzle for Mach 2.5, from 200 characteristics
      length             8.934 mm
      exit height        4.277 mm (0.000% from the exact area)
      steepest wall      15.33 degrees
      exit temperature   113.5 K

    Supply pressures for a back pressure of 10 kPa, all absolute
      throat chokes at   10.65 kPa
      shock leaves above 22.08 kPa
      open jet needs     66.78 kPa
      jet is matched at  166.9 kPa
      supply lasts below 255.0 kPa

    kPa      kg/s  seconds  verdict  flow
    167  0.001138   steady  usable   matched, with no shock
    250  0.001704    20.94  usable   expands further outside the exit
    280  0.001908    1.353  SHORT    expands further outside the exit
    300  0.002044        0  SHORT    expands further outside the exit

    280 kPa takes a tank of 147.8 liters or more, or a width of 3.558 mm or less.
    300 kPa isn't below the tank's pressure.

    Yes, the supply can run this nozzle for 10 s. Its lowest usable pressure is 167 kPa.

    """
  design = "--mach 2.5 --throat-height 2 --width 4 -o wall.csv"
  helium = "--gamma 1.667 --gas-constant 2077 --temperature 350 --back-pressure 10"
  source = "--tank-pressure 300 --tank-volume 20 --compressor 600"
  with_tool(() => {
    expect run_command("{design} {helium} {source} 167 250 280 300")
      == CommandResult { stdout: expected }
  })
}

test "a hot tank's seconds take the compressor's gas to be as hot" with scenarios {
  expected = """
    {mach_two_summary.replace("162.9 K", "222.2 K")}  supply lasts below 383.6 kPa

    kPa    kg/s  seconds  verdict  flow
    200  0.1010    125.2  usable   strong shocks at the lip; an open jet may separate

    Yes, the supply can run this nozzle for 10 s. Its lowest usable pressure is 200 kPa.
    An open jet may separate at every usable pressure, and needs more than 317.2 kPa.

    """
  source = "--temperature 400 --tank-pressure 1000 --tank-volume 270 --compressor 4500"
  with_tool(() => {
    expect run_command("{by_default} --mach 2 {source} 200") == CommandResult { stdout: expected }
  })
}

test "a size that its option would refuse isn't advised" with scenarios {
  with_tool(() => {
    source = "--tank-pressure 1000 --tank-volume 1e-5 --run-time 1e29"
    expect run_command("{quick} --mach 2 {source} 800").stdout
      .contains("\n800 kPa takes a tank of over 1e30 liters, or a width of under 1e-30 mm.\n")
  })
}

// Whether a figure is the exact value, rounded down or up to four digits.
fn is_just_under(shown: F64, exact: F64) -> Bool { exact * 0.9989 <= shown <= exact * (1.0 + 1e-9) }
fn is_just_over(shown: F64, exact: F64) -> Bool { exact * (1.0 - 1e-9) <= shown <= exact * 1.0011 }

type Source = volume | compressor | both
type Percentiles = List<Percentile> where 1 <= it.size <= 4

test "the seconds, the marks, the advice, the verdict and the exit code agree with a model" (
  source: Source,
  stiffness: Percentile,
  weight: Percentile,
  heat: Percentile,
  full: Percentile,
  size: Percentile,
  refill: Percentile,
  time: Percentile,
  supplies: Percentiles,
) with scenarios {
  model = TankModel {
    gamma: 1.25 + F64(stiffness) * 0.0045,
    constant: 100.0 + F64(weight) * 20.0,
    temperature: 250.0 + F64(heat) * 2.0,
    throat_height: 10.0,
    width: 5.0,
    tank_kpa: 300.0 + F64(full) * 10.0,
    liters: if source is :compressor { 0.0 } else { F64(size) * 5.0 },
    compressor: if source is :volume { 0.0 } else { F64(refill) * 50.0 },
    run_time: F64(time) / 4.0,
  }

  pressures = supplies.map(drawn => F64(drawn) * 10.0)
  with_tool(() => {
    given = pressures.map(kpa => "{kpa}").join(" ")
    result = run_command("--mach 2 --lines 12 -o wall.csv {model.options()} {given}")
    start = 101.325 * model_start_of_both(model.gamma, 2.0, written_points())
    usable = pressures.filter(kpa => kpa > start and model.seconds(kpa) >= model.run_time)
    short = pressures.filter(kpa => kpa > start and not usable.has(kpa))

    // The warning, the nozzle and its pressures come before the table.
    parts = result.stdout.split_text("\n\n").list()
    expect parts.size == if short.is_empty() { 5 } else { 6 }
    expect is_just_under(figure_after(parts[2], "supply lasts below"), model.lasts_below())

    for at, kpa in pressures {
      row = parts[3].lines()[at + 1].words().list()
      if kpa <= start {
        expect row[2] == "-" and row[3] == "UNUSABLE"
        continue
      }

      expect row[3] == if usable.has(kpa) { "usable" } else { "SHORT" }
      if model.seconds(kpa).is_finite() {
        expect row[2].to_float() is some(shown) and is_just_under(shown, model.seconds(kpa))
      } else {
        expect row[2] == "steady"
      }
    }

    if not short.is_empty() { expect_advice(parts[4].lines(), model, short) }

    verdict = parts[parts.size - 1].lines()
    expect result.exit_code == if usable.is_empty() { 1 } else { 0 }
    if usable.min() is some(lowest) {
      yes = "Yes, the supply can run this nozzle for {model.run_time} s."
      expect verdict[0] == "{yes} Its lowest usable pressure is {lowest} kPa."

      holding = usable.filter(kpa => kpa > 0.4 * 101.325 * model_match(model.gamma, 2.0)).min()
      if holding is some(kpa) {
        expect verdict.size == if kpa == lowest { 1 } else { 2 }
        expect kpa == lowest or figure_after(verdict[1], "holds one is") == kpa
      } else {
        expect verdict[1].starts_with("An open jet may separate at every usable pressure")
      }
    } else if short.is_empty() {
      expect verdict.size == 1 and verdict[0].contains("this nozzle, which needs more than")
    } else {
      expect verdict == ["No, the supply can't run this nozzle for {model.run_time} s."]
    }
  })
}

fn expect_advice(lines: [Str], model: TankModel, short: [F64]) {
  expect lines.size == short.size
  for at, kpa in short {
    if kpa >= model.tank_kpa {
      expect lines[at] == "{kpa} kPa isn't below the tank's pressure."
      continue
    }

    expect lines[at].starts_with("{kpa} kPa takes ")
    expect is_just_over(figure_after(lines[at], "a tank of"), model.liters_needed(kpa))
    expect is_just_under(figure_after(lines[at], "a width of"), model.width_allowed(kpa))
  }
}

test "however absurd the tank is, the advice and the figure that it lasts below can be taken" (
  source: Source,
  margin: Excess,
  size: Exponent,
  refill: Exponent,
  time: Exponent,
  width: Exponent,
  heat: Exponent,
) with scenarios {
  volume = if source is :compressor { "" } else { "--tank-volume 1e{size}" }
  compressor = if source is :volume { "" } else { "--compressor 1e{refill}" }
  full = 8.0 * (1.0 + 10.0.powi(margin))
  supply_options = "--tank-pressure {full} {volume} {compressor} --run-time 1e{time}"
  design = "--mach 2 --lines 5 --throat-height 10 --width 1e{width} --temperature 1e{heat}"
  command = "{design} --back-pressure 1e-20 {supply_options} -o wall.csv"
  with_tool(() => {
    result = run_command("{command} 8")
    expect result.exit_code == if result.stdout.contains("SHORT") { 1 } else { 0 }
    expect not result.stdout.contains("NaN") and not result.stdout.contains("Infinity")

    if printed_after(result.stdout, "a tank of") is some(liters) {
      expect run_command("{command} --tank-volume {liters} 8").exit_code == 0
    } else if result.exit_code == 1 {
      expect run_command("{command} --tank-volume 1e30 8").exit_code == 1
    }

    if printed_after(result.stdout, "a width of") is some(mm) {
      expect run_command("{command} --width {mm} 8").exit_code == 0
    } else if result.exit_code == 1 {
      expect run_command("{command} --width 1e-30 8").exit_code == 1
    }

    low = figure_after(result.stdout, "shock leaves above")
    high = figure_after(result.stdout, "supply lasts below")
    expect high <= full
    if low < high {
      between = run_command("{command} {low.nextafter(high)} {high.nextafter(low)}")
      expect between.stdout.count("  usable  ") == 2
    }
  })
}
