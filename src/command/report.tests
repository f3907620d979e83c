// The report, with no tank and no least step: its figures, its rows and its verdict.
import server/scenarios { CommandResult, read_file, run_command }
import /src/main { with_tool }
import /src/ranges { Percentile }
import /src/shock_model { model_match, model_shock, model_start_of_both }
import ./helpers { by_default, figure_after, mach_two_summary, quick, written_points }

// Each is a supply pressure, as a share of the one that starts the nozzle or holds an open jet.
table Supply | share: F64 {
  far_short  | 0.1
  short      | 0.9
  just_short | 0.999999
  just_past  | 1.000001
  far_past   | 10.0
}

type Supplies = List<Supply> where 1 <= it.size <= 4

test "each pressure gets a row, in the order given" with scenarios {
  expected = """
    WARNING: a wall from only 5 characteristics may leave the flow uneven.
    Use --lines 50 or more if you'll cut a smooth curve, or 200 if you'll cut straight.

    Flat nozzle for Mach 2, from 5 characteristics
      length             24.13 mm
      exit height        16.86 mm (0.111% from the exact area)
      steepest wall      13.19 degrees
      exit temperature   162.9 K

    Supply pressures for a back pressure of 101.325 kPa, all absolute
      throat chokes at   111.5 kPa
      shock leaves above 176.2 kPa
      open jet needs     317.2 kPa
      jet is matched at  792.8 kPa

     kPa     kg/s  verdict   flow
     800   0.4721  usable    matched, with no shock
      90        0  UNUSABLE  none, as it isn't above the back pressure
     105  0.03964  UNUSABLE  subsonic throughout
     150  0.08852  UNUSABLE  shock inside at x = 11.01 mm, Mach 1.831
     200   0.1180  usable    strong shocks at the lip; an open jet may separate
     500   0.2951  usable    oblique shocks outside the exit
    1000   0.5901  usable    expands further outside the exit

    Yes, the supply can run this nozzle. Its lowest usable pressure is 200 kPa.
    An open jet may separate at that pressure. The lowest that holds one is 500 kPa.

    """
  with_tool(() => {
    expect run_command("{quick} --mach 2 800 90 105 150 200 500 1000")
      == CommandResult { stdout: expected }
  })
}

test "a jet is matched within 1% of the back pressure, and nothing flows at that pressure"
    with scenarios {
  expected = """
    {mach_two_summary}
        kPa    kg/s  verdict   flow
      784.8  0.4631  usable    oblique shocks outside the exit
        785  0.4632  usable    matched, with no shock
      800.7  0.4725  usable    matched, with no shock
      800.8  0.4726  usable    expands further outside the exit
    101.325       0  UNUSABLE  none, as it isn't above the back pressure

    Yes, the supply can run this nozzle. Its lowest usable pressure is 784.8 kPa.

    """
  with_tool(() => {
    expect run_command("{by_default} --mach 3 --mach 2 784.8 785 800.7 800.8 101.325")
      == CommandResult { stdout: expected }
  })
}

test "a pressure that starts only the exact nozzle has its shock at the lip" with scenarios {
  expected = """
    WARNING: a wall from only 10 characteristics may leave the flow uneven.
    Use --lines 50 or more if you'll cut a smooth curve, or 200 if you'll cut straight.

    Flat nozzle for Mach 3, from 10 characteristics
      length             97.21 mm
      exit height        42.46 mm (0.278% from the exact area)
      steepest wall      23.53 degrees
      exit temperature   104.7 K

    Supply pressures for a back pressure of 101.325 kPa, all absolute
      throat chokes at   102.7 kPa
      shock leaves above 361.1 kPa
      open jet needs     1489 kPa
      jet is matched at  3722 kPa

      kPa    kg/s  verdict   flow
    360.6  0.2128  UNUSABLE  shock inside at x = 97.21 mm, Mach 3.000
    361.2  0.2131  usable    strong shocks at the lip; an open jet may separate

    Yes, the supply can run this nozzle. Its lowest usable pressure is 361.2 kPa.
    An open jet may separate at every usable pressure, and needs more than 1489 kPa.

    """
  with_tool(() => {
    expect run_command("{by_default} --mach 3 --lines 10 360.6 361.2")
      == CommandResult { stdout: expected }
  })
}

test "the gas, its temperature and the back pressure are all used" with scenarios {
  helium = "--gamma 1.6666666667 --gas-constant 2077 --temperature 300 --back-pressure 25"
  with_tool(() => {
    result = run_command("{quick} --mach 3 --lines 20 {helium} 800")
    expect result.stdout.contains("exit height        30.01 mm")
    expect result.stdout.contains("exit temperature   75.00 K")
    expect result.stdout.contains("800  0.1840  usable   matched")
  })
}

test "the exit's area error is that of the rounded coordinates" with scenarios {
  with_tool(() => {
    // The throat and the lip are 50 and 84 millionths of a millimeter high, and not 50 and 84.375.
    result = run_command("{quick} --mach 2 --lines 50 --throat-height 0.0001 800")
    expect result.stdout.contains("0.0001680 mm (0.444% from the exact area)")
  })
}

test "the report's length, height and area error describe the file" (
  speed: Percentile,
  roundness: Percentile,
  size: Percentile,
) with scenarios {
  mach = 1.2 + F64(speed) * 0.015
  height = 10.0.pow(F64(size) / 16.0 - 3.3)
  sizes = "--throat-height {height} --throat-radius {height * F64(roundness - 1) / 20.0}"
  with_tool(() => {
    report_text = run_command("{quick} --mach {mach} {sizes} --lines 12 800").stdout
    points = written_points()
    (throat, lip) = (points[0], points[points.size - 1])
    expect (figure_after(report_text, "length") / F64(lip.x)).is_near(1.0, 5e-4)
    expect (figure_after(report_text, "exit height") / F64(lip.y)).is_near(2.0, 1e-3)

    error = F64(lip.y) / F64(throat.y) / model_shock(1.4, mach, mach).0 - 1.0
    expect report_text.contains("({(error.abs() * 100.0).to_fixed(3)}% from the exact area)")
  })
}

test "a coarse net's warning says how many lines each kind of cut takes" with scenarios {
  expected = """
    WARNING: a wall from only 20 characteristics may leave the flow uneven.
    Use --lines 50 or more if you'll cut a smooth curve, or 200 if you'll cut straight.

    Flat nozzle for Mach 3, from 20 characteristics
      length             97.12 mm
      exit height        42.38 mm (0.071% from the exact area)
      steepest wall      23.54 degrees
      exit temperature   104.7 K

    Supply pressures for a back pressure of 10 kPa, all absolute
      throat chokes at   10.13 kPa
      shock leaves above 35.57 kPa
      open jet needs     147.0 kPa
      jet is matched at  367.3 kPa

    kPa     kg/s  verdict   flow
     30  0.01770  UNUSABLE  shock inside at x = 52.25 mm, Mach 2.851
    147  0.08675  usable    oblique shocks outside the exit

    Yes, the supply can run this nozzle. Its lowest usable pressure is 147 kPa.

    """
  with_tool(() => {
    expect run_command("{by_default} --mach 3 --back-pressure 10 --lines 20 30 147")
      == CommandResult { stdout: expected }
  })
}

test "a net gets a warning unless it has the 50 lines that were found to be enough" with scenarios {
  (lines, opening) = each((49, "WARNING: a wall from only 49 "), (50, "Flat nozzle"))
  with_tool(() => {
    result = run_command("{quick} --mach 2 --lines {lines} 800")
    expect result.exit_code == 0 and result.stdout.starts_with(opening)
  })
}

test "a supply that's too weak exits with 1, and still gets its coordinates" with scenarios {
  with_tool(() => {
    result = run_command("--mach 2 --throat-height 10 --width 25 --lines 5 -o wall.csv 150 176.1")
    expect result.exit_code == 1
    expect result.stdout.ends_with(
      "No, the supply can't run this nozzle, which needs more than 176.2 kPa.\n"
    )
    expect read_file("wall.csv") is some(text) and text.starts_with("x_mm")
  })
}

test "the figure to exceed clears the choking pressure too, a hair above Mach 1" with scenarios {
  design = "--mach 1.00000001 --lines 2 --throat-height 100 --width 1 -o wall.csv"
  with_tool(() => {
    result = run_command("{design} --back-pressure 100.00374346490037 189.3000000001")
    expect result.exit_code == 1 and result.stdout.contains("shock leaves above 189.4 kPa")
  })
}

test "the marks, the figure to exceed, the verdict and the exit code agree with a model" (
  speed: Percentile,
  stiffness: Percentile,
  roundness: Percentile,
  back: Percentile,
  supplies: Supplies,
) with scenarios {
  (mach, gamma) = (1.1 + F64(speed) * 0.02, 1.25 + F64(stiffness) * 0.0045)
  gas_options = "--mach {mach} --gamma {gamma} --back-pressure {back}"
  design = "{gas_options} --throat-height 20 --throat-radius {roundness} --width 25 --lines 12"
  with_tool(() => {
    expect run_command("{design} -o wall.csv 1e6").exit_code == 0
    start = F64(back) * model_start_of_both(gamma, mach, written_points())
    pressures = supplies.map(drawn => "{start * drawn.share}")

    result = run_command("{design} -o wall.csv {pressures.join(" ")}")
    rows = result.stdout.lines()
      .map(line => line.words().list())
      .filter(words => words.size > 3 and words[0].to_float() is not none)
    expect rows.map(words => "{words[0]}") == pressures
    for at, drawn in supplies {
      expect rows[at][2] == if drawn.share > 1.0 { "usable" } else { "UNUSABLE" }
    }

    shown = figure_after(result.stdout, "shock leaves above")
    expect start * (1.0 - 1e-9) <= shown <= start * 1.0011
    if supplies.filter(drawn => drawn.share > 1.0).min_by(drawn => drawn.share) is some(lowest) {
      expect result.exit_code == 0 and result.stdout.contains("\nYes, ")
      expect figure_after(result.stdout, "lowest usable pressure is") == start * lowest.share
    } else {
      expect result.exit_code == 1 and result.stdout.contains("\nNo, ")
      expect figure_after(result.stdout, "needs more than") == shown
    }
  })
}

test "a Yes that may separate names the lowest pressure that holds an open jet" with scenarios {
  expected = """
    {mach_two_summary}
    kPa     kg/s  verdict   flow
    105  0.03964  UNUSABLE  subsonic throughout
    150  0.08852  UNUSABLE  shock inside at x = 14.10 mm, Mach 1.831
    200   0.1180  usable    strong shocks at the lip; an open jet may separate
    500   0.2951  usable    oblique shocks outside the exit
    800   0.4721  usable    matched, with no shock

    Yes, the supply can run this nozzle. Its lowest usable pressure is 200 kPa.
    An open jet may separate at that pressure. The lowest that holds one is 500 kPa.

    """
  with_tool(() => {
    expect run_command("{by_default} --mach 2 105 150 200 500 800")
      == CommandResult { stdout: expected }
  })
}

test "if no pressure holds an open jet, a Yes says what one needs" with scenarios {
  expected = """
    {mach_two_summary}
    kPa    kg/s  verdict  flow
    200  0.1180  usable   strong shocks at the lip; an open jet may separate
    300  0.1770  usable   strong shocks at the lip; an open jet may separate

    Yes, the supply can run this nozzle. Its lowest usable pressure is 200 kPa.
    An open jet may separate at every usable pressure, and needs more than 317.2 kPa.

    """
  with_tool(() => {
    expect run_command("{by_default} --mach 2 200 300") == CommandResult { stdout: expected }
  })
}

test "the pressure that holds an open jet is found in any order, however close" with scenarios {
  expected = """
    {mach_two_summary}
      kPa    kg/s  verdict  flow
      800  0.4721  usable   matched, with no shock
    317.2  0.1872  usable   oblique shocks outside the exit
    317.1  0.1871  usable   strong shocks at the lip; an open jet may separate

    Yes, the supply can run this nozzle. Its lowest usable pressure is 317.1 kPa.
    An open jet may separate at that pressure. The lowest that holds one is 317.2 kPa.

    """
  with_tool(() => {
    expect run_command("{by_default} --mach 2 800 317.2 317.1")
      == CommandResult { stdout: expected }
  })
}

test "at a low speed an open jet needs no more than the shock does, and Yes stands alone"
    with scenarios {
  expected = """
    Flat nozzle for Mach 1.3, from 200 characteristics
      length             9.234 mm
      exit height        10.66 mm (0.000% from the exact area)
      steepest wall      3.085 degrees
      exit temperature   219.1 K

    Supply pressures for a back pressure of 101.325 kPa, all absolute
      throat chokes at   146.2 kPa
      shock leaves above 155.6 kPa
      open jet needs     155.6 kPa
      jet is matched at  280.7 kPa

    kPa     kg/s  verdict   flow
    150  0.08852  UNUSABLE  shock inside at x = 3.918 mm, Mach 1.218
    156  0.09206  usable    oblique shocks outside the exit

    Yes, the supply can run this nozzle. Its lowest usable pressure is 156 kPa.

    """
  with_tool(() => {
    expect run_command("{by_default} --mach 1.3 150 156") == CommandResult { stdout: expected }
  })
}

test "a No stands alone, though the report gives what an open jet needs" with scenarios {
  expected = """
    Flat nozzle for Mach 5, from 200 characteristics
      length             780.4 mm
      exit height        250.0 mm (0.008% from the exact area)
      steepest wall      35.72 degrees
      exit temperature   48.86 K

    Supply pressures for a back pressure of 101.325 kPa, all absolute
      throat chokes at   101.4 kPa
      shock leaves above 1849 kPa
      open jet needs     21445 kPa
      jet is matched at  53610 kPa

     kPa    kg/s  verdict   flow
    1500  0.8852  UNUSABLE  shock inside at x = 369.5 mm, Mach 4.783

    No, the supply can't run this nozzle, which needs more than 1849 kPa.

    """
  with_tool(() => {
    expect run_command("{by_default} --mach 5 1500")
      == CommandResult { exit_code: 1, stdout: expected }
  })
}

test "what the report says of an open jet agrees with a model" (
  speed: Percentile,
  stiffness: Percentile,
  back: Percentile,
  supplies: Supplies,
) with scenarios {
  (mach, gamma) = (1.1 + F64(speed) * 0.02, 1.25 + F64(stiffness) * 0.0045)
  design = "{by_default} --mach {mach} --gamma {gamma} --back-pressure {back} --lines 12"
  with_tool(() => {
    expect run_command("{design} 1e6").exit_code == 0
    start = F64(back) * model_start_of_both(gamma, mach, written_points())
    needed = max(start, 0.4 * F64(back) * model_match(gamma, mach))
    pressures = supplies.map(drawn => needed * drawn.share)

    report_text = run_command("{design} {pressures.map(kpa => "{kpa}").join(" ")}").stdout
    shown = figure_after(report_text, "open jet needs")
    expect needed * (1.0 - 1e-9) <= shown <= needed * 1.0011
    if needed == start {
      expect shown == figure_after(report_text, "shock leaves above")
    }

    separating = pressures.count(kpa => start < kpa < needed)
    expect report_text.count("; an open jet may separate\n") == separating

    last_line = report_text.lines().last() else panic("nothing was printed")
    if separating == 0 {
      expect last_line.starts_with("Yes, ") or last_line.starts_with("No, ")
    } else if pressures.filter(kpa => kpa > needed).min() is some(lowest) {
      expect last_line
        == "An open jet may separate at that pressure. The lowest that holds one is {lowest} kPa."
    } else {
      expect last_line.starts_with("An open jet may separate at every usable pressure, and ")
      expect figure_after(last_line, "needs more than") == shown
    }
  })
}
