// A run that's fed from a tank: the seconds, the SHORT rows and the advice that they're given.
import server/scenarios { CommandResult, read_file, run_command }
import /src/main { with_tool }
import /src/ranges { Excess, Exponent, Percentile }
import /src/shock_model { model_match, model_start_of_both }
import /src/tank_model { TankModel }
import ./helpers {
  by_default, figure_after, mach_two_summary, printed_after, quick, written_points,
}

type Source = volume | compressor | both
type Percentiles = List<Percentile> where 1 <= it.size <= 4

// Whether a figure is the exact value, rounded down or up to four digits.
fn is_just_under(shown: F64, exact: F64) -> Bool { exact * 0.9989 <= shown <= exact * (1.0 + 1e-9) }
fn is_just_over(shown: F64, exact: F64) -> Bool { exact * (1.0 - 1e-9) <= shown <= exact * 1.0011 }

fn expect_advice(lines: [Str], model: TankModel, short: [F64]) {
  expect lines.size == short.size
  for at, kpa in short {
    if kpa >= model.tank_kpa {
      expect lines[at] == "{kpa} kPa isn't below the tank's pressure."
      continue
    }

    expect lines[at].starts_with("{kpa} kPa takes ")
    expect is_just_over(figure_after(lines[at], "a tank of"), model.liters_needed(kpa))
    expect is_just_under(figure_after(lines[at], "a width of"), model.width_allowed(kpa))
  }
}

test "a tank's options are refused unless they describe a tank" with scenarios {
  given = each(
    "--tank-pressure 1000",
    "--tank-pressure 1000 --run-time 5",
    "--tank-volume 270",
    "--compressor 500",
    "--run-time 10",
    "--tank-volume 270 --compressor 500 --run-time 5",
  )
  with_tool(() => {
    result = run_command("{by_default} --mach 2 {given} 500")
    expect result.exit_code == 2 and result.stdout == ""
    expect result.stderr.contains("--tank-pressure")
    expect read_file("wall.csv") == "an earlier design\n"
  })
}

test "a tank never changes the coordinates, even if it's too small" with scenarios {
  with_tool(() => {
    expect run_command("{quick} --mach 2 -o usual.csv 800").exit_code == 0
    expect run_command("{quick} --mach 2 --tank-pressure 1000 --tank-volume 270 800").exit_code == 1
    expect read_file("wall.csv") == read_file("usual.csv")
  })
}

test "there's no Yes if one pressure starts the nozzle and only another lasts" with scenarios {
  with_tool(() => {
    result = run_command("{quick} --mach 2 --tank-pressure 1000 --tank-volume 270 800 150")
    expect result.stdout.contains("800   0.4721   0.9709  SHORT     matched, with no shock\n")
    expect result.stdout.contains("150  0.08852        -  UNUSABLE  shock inside")
    expect result.stdout.ends_with("\n\nNo, the supply can't run this nozzle for 10 s.\n")
    expect result.exit_code == 1
  })
}

test "the seconds are compared with the run time before they're rounded" with scenarios {
  (run_time, mark, exit_code) = each(("0.97093", "usable", 0), ("0.97094", "SHORT", 1))
  with_tool(() => {
    result = run_command(
      "{quick} --mach 2 --tank-pressure 1000 --tank-volume 270 --run-time {run_time} 800"
    )
    expect result.stdout.contains(" 0.9709  {mark} ") and Int(result.exit_code) == exit_code
    expect result.stdout.contains(" run this nozzle for {run_time} s.")
  })
}

test "a pressure that only just lasts is usable" with scenarios {
  expected = """
    {mach_two_summary}  supply lasts below 500.0 kPa

    kPa     kg/s  seconds  verdict  flow
    500  0.01697    10.00  usable   oblique shocks outside the exit

    Yes, the supply can run this nozzle for 10 s. Its lowest usable pressure is 500 kPa.

    """
  with_tool(() => {
    expect run_command(
      "{by_default} --mach 2 --width 1.438 --tank-pressure 900 --tank-volume 50 500"
    ) == CommandResult { stdout: expected }
  })
}

test "a shorter run lets a pressure that holds an open jet last" with scenarios {
  expected = """
    {mach_two_summary}  supply lasts below 352.3 kPa

    kPa    kg/s  seconds  verdict  flow
    800  0.4721   0.9920  SHORT    matched, with no shock
    350  0.2065    7.580  usable   oblique shocks outside the exit
    200  0.1180    16.97  usable   strong shocks at the lip; an open jet may separate

    800 kPa takes a tank of 2042 liters or more, or a width of 3.767 mm or less.

    Yes, the supply can run this nozzle for 7.5 s. Its lowest usable pressure is 200 kPa.
    An open jet may separate at that pressure. The lowest that holds one is 350 kPa.

    """
  source = "--tank-pressure 1000 --tank-volume 270 --compressor 500"
  with_tool(() => {
    expect run_command("{by_default} --mach 2 {source} --run-time 7.5 800 350 200")
      == CommandResult { stdout: expected }
  })
}

test "a compressor alone is steady, or lasts no time" with scenarios {
  expected = """
    Flat nozzle for Mach 2, from 200 characteristics
      length             5.898 mm
      exit height        3.375 mm (0.000% from the exact area)
      steepest wall      12.95 degrees
      exit temperature   162.9 K

    Supply pressures for a back pressure of 101.325 kPa, all absolute
      throat chokes at   111.5 kPa
      shock leaves above 176.2 kPa
      open jet needs     317.2 kPa
      jet is matched at  792.8 kPa
      supply lasts below 510.1 kPa

    kPa      kg/s  seconds  verdict  flow
    400  0.009442   steady  usable   oblique shocks outside the exit
    800   0.01888        0  SHORT    matched, with no shock

    800 kPa takes a tank of 9674 liters or more, or a width of 3.188 mm or less.

    Yes, the supply can run this nozzle for 600 s. Its lowest usable pressure is 400 kPa.

    """
  source = "--tank-pressure 850 --compressor 600 --run-time 600"
  with_tool(() => {
    expect run_command("--mach 2 --throat-height 2 --width 5 -o wall.csv {source} 400 800")
      == CommandResult { stdout: expected }
  })
}

test "the tank and the compressor hold the chosen gas" with scenarios {
  expected = """
    Flat nozzle for Mach 2.5, from 200 characteristics
      length             8.934 mm
      exit height        4.277 mm (0.000% from the exact area)
      steepest wall      15.33 degrees
      exit temperature   113.5 K

    Supply pressures for a back pressure of 10 kPa, all absolute
      throat chokes at   10.65 kPa
      shock leaves above 22.08 kPa
      open jet needs     66.78 kPa
      jet is matched at  166.9 kPa
      supply lasts below 255.0 kPa

    kPa      kg/s  seconds  verdict  flow
    167  0.001138   steady  usable   matched, with no shock
    250  0.001704    20.94  usable   expands further outside the exit
    280  0.001908    1.353  SHORT    expands further outside the exit
    300  0.002044        0  SHORT    expands further outside the exit

    280 kPa takes a tank of 147.8 liters or more, or a width of 3.558 mm or less.
    300 kPa isn't below the tank's pressure.

    Yes, the supply can run this nozzle for 10 s. Its lowest usable pressure is 167 kPa.

    """
  design = "--mach 2.5 --throat-height 2 --width 4 -o wall.csv"
  helium = "--gamma 1.667 --gas-constant 2077 --temperature 350 --back-pressure 10"
  source = "--tank-pressure 300 --tank-volume 20 --compressor 600"
  with_tool(() => {
    expect run_command("{design} {helium} {source} 167 250 280 300")
      == CommandResult { stdout: expected }
  })
}

test "a hot tank's seconds take the compressor's gas to be as hot" with scenarios {
  expected = """
    {mach_two_summary.replace("162.9 K", "222.2 K")}  supply lasts below 383.6 kPa

    kPa    kg/s  seconds  verdict  flow
    200  0.1010    125.2  usable   strong shocks at the lip; an open jet may separate

    Yes, the supply can run this nozzle for 10 s. Its lowest usable pressure is 200 kPa.
    An open jet may separate at every usable pressure, and needs more than 317.2 kPa.

    """
  source = "--temperature 400 --tank-pressure 1000 --tank-volume 270 --compressor 4500"
  with_tool(() => {
    expect run_command("{by_default} --mach 2 {source} 200") == CommandResult { stdout: expected }
  })
}

test "a compressor that could keep up at any pressure lasts below the tank's" with scenarios {
  expected = """
    {mach_two_summary}  supply lasts below 160.0 kPa

    kPa     kg/s  seconds  verdict   flow
    105  0.03964        -  UNUSABLE  subsonic throughout
    150  0.08852        -  UNUSABLE  shock inside at x = 14.10 mm, Mach 1.831

    No, the supply can't run this nozzle, which needs more than 176.2 kPa.

    """
  with_tool(() => {
    expect run_command("{by_default} --mach 2 --tank-pressure 160 --compressor 6000 105 150")
      == CommandResult { exit_code: 1, stdout: expected }
  })
}

test "however large a tank is, it only lasts short of its own pressure" with scenarios {
  with_tool(() => {
    result = run_command("{quick} --mach 2 --tank-pressure 1000 --tank-volume 1e30 800")
    expect result.stdout.contains("  supply lasts below 999.9 kPa\n")
  })
}

test "each SHORT row is told what would make it last" with scenarios {
  expected = """
    {mach_two_summary}  supply lasts below 291.9 kPa

     kPa     kg/s  seconds  verdict   flow
     150  0.08852        -  UNUSABLE  shock inside at x = 14.10 mm, Mach 1.831
     200   0.1180    16.97  usable    strong shocks at the lip; an open jet may separate
     350   0.2065    7.580  SHORT     oblique shocks outside the exit
     800   0.4721   0.9920  SHORT     matched, with no shock
    1000   0.5901        0  SHORT     expands further outside the exit

    350 kPa takes a tank of 356.2 liters or more, or a width of 19.24 mm or less.
    800 kPa takes a tank of 2722 liters or more, or a width of 2.958 mm or less.
    1000 kPa isn't below the tank's pressure.

    Yes, the supply can run this nozzle for 10 s. Its lowest usable pressure is 200 kPa.
    An open jet may separate at every usable pressure, and needs more than 317.2 kPa.

    """
  source = "--tank-pressure 1000 --tank-volume 270 --compressor 500"
  with_tool(() => {
    expect run_command("{by_default} --mach 2 {source} 150 200 350 800 1000")
      == CommandResult { stdout: expected }
  })
}

test "a No gets its advice too, in the rows' order and with their repeats" with scenarios {
  expected = """
    {mach_two_summary}  supply lasts below 60.38 kPa

    kPa    kg/s  seconds  verdict   flow
    800  0.4721  0.08990  SHORT     matched, with no shock
    100       0        -  UNUSABLE  none, as it isn't above the back pressure
    500  0.2951   0.5753  SHORT     oblique shocks outside the exit
    800  0.4721  0.08990  SHORT     matched, with no shock
    950  0.5606        0  SHORT     expands further outside the exit

    800 kPa takes a tank of 5562 liters or more, or a width of 0.2247 mm or less.
    500 kPa takes a tank of 869.1 liters or more, or a width of 1.438 mm or less.
    800 kPa takes a tank of 5562 liters or more, or a width of 0.2247 mm or less.
    950 kPa isn't below the tank's pressure.

    No, the supply can't run this nozzle for 10 s.

    """
  source = "--tank-pressure 900 --tank-volume 50"
  with_tool(() => {
    expect run_command("{by_default} --mach 2 {source} 800 100 500 800 950")
      == CommandResult { exit_code: 1, stdout: expected }
  })
}

test "a size that its option would refuse isn't advised" with scenarios {
  with_tool(() => {
    source = "--tank-pressure 1000 --tank-volume 1e-5 --run-time 1e29"
    expect run_command("{quick} --mach 2 {source} 800").stdout
      .contains("\n800 kPa takes a tank of over 1e30 liters, or a width of under 1e-30 mm.\n")
  })
}

test "a width is still advised when no volume can be" with scenarios {
  expected = """
    {mach_two_summary}  supply lasts below 17.00 kPa

    kPa    kg/s  seconds  verdict  flow
    800  0.4721   0.9920  SHORT    matched, with no shock

    800 kPa takes a tank of over 1e30 liters, or a width of 0.5313 mm or less.

    No, the supply can't run this nozzle for 1e+29 s.

    """
  source = "--tank-pressure 1000 --tank-volume 270 --compressor 500"
  with_tool(() => {
    expect run_command("{by_default} --mach 2 {source} --run-time 1e29 800")
      == CommandResult { exit_code: 1, stdout: expected }
  })
}

test "the seconds, the marks, the advice, the verdict and the exit code agree with a model" (
  source: Source,
  stiffness: Percentile,
  weight: Percentile,
  heat: Percentile,
  full: Percentile,
  size: Percentile,
  refill: Percentile,
  time: Percentile,
  supplies: Percentiles,
) with scenarios {
  model = TankModel {
    gamma: 1.25 + F64(stiffness) * 0.0045,
    constant: 100.0 + F64(weight) * 20.0,
    temperature: 250.0 + F64(heat) * 2.0,
    throat_height: 10.0,
    width: 5.0,
    tank_kpa: 300.0 + F64(full) * 10.0,
    liters: if source is :compressor { 0.0 } else { F64(size) * 5.0 },
    compressor: if source is :volume { 0.0 } else { F64(refill) * 50.0 },
    run_time: F64(time) / 4.0,
  }

  pressures = supplies.map(drawn => F64(drawn) * 10.0)
  with_tool(() => {
    given = pressures.map(kpa => "{kpa}").join(" ")
    result = run_command("--mach 2 --lines 12 -o wall.csv {model.options()} {given}")
    start = 101.325 * model_start_of_both(model.gamma, 2.0, written_points())
    usable = pressures.filter(kpa => kpa > start and model.seconds(kpa) >= model.run_time)
    short = pressures.filter(kpa => kpa > start and not usable.has(kpa))

    // The warning, the nozzle and its pressures come before the table.
    parts = result.stdout.split_text("\n\n").list()
    expect parts.size == if short.is_empty() { 5 } else { 6 }
    expect is_just_under(figure_after(parts[2], "supply lasts below"), model.lasts_below())

    for at, kpa in pressures {
      row = parts[3].lines()[at + 1].words().list()
      if kpa <= start {
        expect row[2] == "-" and row[3] == "UNUSABLE"
        continue
      }

      expect row[3] == if usable.has(kpa) { "usable" } else { "SHORT" }
      if model.seconds(kpa).is_finite() {
        expect row[2].to_float() is some(shown) and is_just_under(shown, model.seconds(kpa))
      } else {
        expect row[2] == "steady"
      }
    }

    if not short.is_empty() { expect_advice(parts[4].lines(), model, short) }

    verdict = parts[parts.size - 1].lines()
    expect result.exit_code == if usable.is_empty() { 1 } else { 0 }
    if usable.min() is some(lowest) {
      yes = "Yes, the supply can run this nozzle for {model.run_time} s."
      expect verdict[0] == "{yes} Its lowest usable pressure is {lowest} kPa."

      holding = usable.filter(kpa => kpa > 0.4 * 101.325 * model_match(model.gamma, 2.0)).min()
      if holding is some(kpa) {
        expect verdict.size == if kpa == lowest { 1 } else { 2 }
        expect kpa == lowest or figure_after(verdict[1], "holds one is") == kpa
      } else {
        expect verdict[1].starts_with("An open jet may separate at every usable pressure")
      }
    } else if short.is_empty() {
      expect verdict.size == 1 and verdict[0].contains("this nozzle, which needs more than")
    } else {
      expect verdict == ["No, the supply can't run this nozzle for {model.run_time} s."]
    }
  })
}

test "however absurd the tank is, the advice and the figure that it lasts below can be taken" (
  source: Source,
  margin: Excess,
  size: Exponent,
  refill: Exponent,
  time: Exponent,
  width: Exponent,
  heat: Exponent,
) with scenarios {
  volume = if source is :compressor { "" } else { "--tank-volume 1e{size}" }
  compressor = if source is :volume { "" } else { "--compressor 1e{refill}" }
  full = 8.0 * (1.0 + 10.0.powi(margin))
  supply_options = "--tank-pressure {full} {volume} {compressor} --run-time 1e{time}"
  design = "--mach 2 --lines 5 --throat-height 10 --width 1e{width} --temperature 1e{heat}"
  command = "{design} --back-pressure 1e-20 {supply_options} -o wall.csv"
  with_tool(() => {
    result = run_command("{command} 8")
    expect result.exit_code == if result.stdout.contains("SHORT") { 1 } else { 0 }
    expect not result.stdout.contains("NaN") and not result.stdout.contains("Infinity")

    if printed_after(result.stdout, "a tank of") is some(liters) {
      expect run_command("{command} --tank-volume {liters} 8").exit_code == 0
    } else if result.exit_code == 1 {
      expect run_command("{command} --tank-volume 1e30 8").exit_code == 1
    }

    if printed_after(result.stdout, "a width of") is some(mm) {
      expect run_command("{command} --width {mm} 8").exit_code == 0
    } else if result.exit_code == 1 {
      expect run_command("{command} --width 1e-30 8").exit_code == 1
    }

    low = figure_after(result.stdout, "shock leaves above")
    high = figure_after(result.stdout, "supply lasts below")
    expect high <= full
    if low < high {
      between = run_command("{command} {low.nextafter(high)} {high.nextafter(low)}")
      expect between.stdout.count("  usable  ") == 2
    }
  })
}
