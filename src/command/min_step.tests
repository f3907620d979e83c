// `--min-step`: the points that it leaves out, the steps that are refused, and the warnings.
import server/scenarios { CommandResult, read_file, run_command }
import /src/contour
import /src/main { with_tool }
import /src/ranges { Percentile }
import /src/thinning_model { model_thinned }
import ./helpers {
  by_default, characteristic_ends, figure_after, printed_after, quick, written_points,
}

const smooth_cut_warning = """
  WARNING: with points left out, even a smooth cut may leave the flow uneven.
  For a smooth cut, use at least the default --lines and --throat-radius, or drop --min-step.

  """

const straight_cut_warning = """
  WARNING: with points left out, a straight cut may leave the flow uneven.
  Cut a smooth curve, or drop --min-step.

  """

table Fineness | lines: Int {
  coarse       | 49
  enough       | 50
  just_short   | 199
  usual        | 200
  fine         | 230
}

// Each is a radius, in throat heights.
table Roundness | heights: F64 {
  sharp         | 0.0
  tight         | 0.1
  just_short    | 1.999999
  usual         | 2.0
  long          | 5.0
}

// The report without a step, but for the line that counts the points.
fn with_count(usual: Str, count: Str) -> Text {
  usual.replace(" K\n", " K\n  points             {count}\n")
}

fn warnings_in(report_text: Str) -> Str { report_text.cut_text("Flat nozzle for ").0 }

test "a least step leaves points out, and the report counts them" with scenarios {
  expected = """
    {straight_cut_warning}
    Flat nozzle for Mach 2, from 200 characteristics
      length             29.49 mm
      exit height        16.87 mm (0.000% from the exact area)
      steepest wall      12.95 degrees
      exit temperature   162.9 K
      points             213 (85 left out)

    Supply pressures for a back pressure of 101.325 kPa, all absolute
      throat chokes at   111.5 kPa
      shock leaves above 176.2 kPa
      open jet needs     317.2 kPa
      jet is matched at  792.8 kPa

    kPa     kg/s  verdict   flow
    150  0.08852  UNUSABLE  shock inside at x = 14.10 mm, Mach 1.831
    200   0.1180  usable    strong shocks at the lip; an open jet may separate
    500   0.2951  usable    oblique shocks outside the exit
    800   0.4721  usable    matched, with no shock

    Yes, the supply can run this nozzle. Its lowest usable pressure is 200 kPa.
    An open jet may separate at that pressure. The lowest that holds one is 500 kPa.

    """
  with_tool(() => {
    expect run_command("{by_default} --mach 2 --min-step 0.05 150 200 500 800")
      == CommandResult { stdout: expected }
    expect written_points().size == 213
    expect written_points()[..3].map(point => "{point.x}") == ["0.000000", "0.090418", "0.180834"]
  })
}

test "the points are counted even if none is left out, and the rest is as before" with scenarios {
  (design, step, count) = each(
    ("800", "0.002", "298 (0 left out)"),
    ("--throat-radius 0 500", "0.05", "201 (0 left out)"),
    ("--lines 50 --throat-radius 0 800", "0.3", "51 (0 left out)"),
  )
  with_tool(() => {
    usual = run_command("{by_default} --mach 2 {design}").stdout
    expect run_command("{by_default} --mach 2 --min-step {step} {design}")
      == CommandResult { stdout: with_count(usual, count) }
  })
}

test "a least step goes with a tank" with scenarios {
  expected = """
    {straight_cut_warning}
    Flat nozzle for Mach 3, from 200 characteristics
      length             97.09 mm
      exit height        42.35 mm (0.001% from the exact area)
      steepest wall      23.55 degrees
      exit temperature   104.7 K
      points             208 (90 left out)

    Supply pressures for a back pressure of 101.325 kPa, all absolute
      throat chokes at   102.7 kPa
      shock leaves above 360.2 kPa
      open jet needs     1489 kPa
      jet is matched at  3722 kPa
      supply lasts below 279.7 kPa

     kPa    kg/s  seconds  verdict  flow
     500  0.2951    3.883  SHORT    strong shocks at the lip; an open jet may separate
    1000  0.5901        0  SHORT    strong shocks at the lip; an open jet may separate

    500 kPa takes a tank of 695.3 liters or more, or a width of 9.709 mm or less.
    1000 kPa isn't below the tank's pressure.

    No, the supply can't run this nozzle for 10 s.

    """
  source = "--tank-pressure 1000 --tank-volume 270"
  with_tool(() => {
    expect run_command("{by_default} --mach 3 {source} --min-step 0.1 500 1000")
      == CommandResult { exit_code: 1, stdout: expected }
  })
}

test "a least step goes with a coarse net, in another gas" with scenarios {
  expected = """
    WARNING: a wall from only 40 characteristics may leave the flow uneven.
    Use --lines 50 or more if you'll cut a smooth curve, or 200 if you'll cut straight.

    {smooth_cut_warning}
    Flat nozzle for Mach 1.5, from 40 characteristics
      length             26.80 mm
      exit height        22.97 mm (0.001% from the exact area)
      steepest wall      5.107 degrees
      exit temperature   167.5 K
      points             51 (89 left out)

    Supply pressures for a back pressure of 101.325 kPa, all absolute
      throat chokes at   137.8 kPa
      shock leaves above 160.3 kPa
      open jet needs     164.3 kPa
      jet is matched at  410.5 kPa

    kPa    kg/s  verdict  flow
    400  0.7057  usable   oblique shocks outside the exit

    Yes, the supply can run this nozzle. Its lowest usable pressure is 400 kPa.

    """
  argon = "--gamma 1.667 --gas-constant 208.1"
  design = "--mach 1.5 --throat-height 20 --width 30 --lines 40 -o wall.csv"
  with_tool(() => {
    expect run_command("{design} {argon} --min-step 0.25 400") == CommandResult { stdout: expected }
  })
}

test "a shock is placed on the wall that's written" with scenarios {
  design = "{quick} --mach 2 --throat-radius 20 800 111.6"
  with_tool(() => {
    on_arc = figure_after(run_command(design).stdout, "shock inside at x =")
    on_chord = figure_after(run_command("{design} --min-step 3").stdout, "shock inside at x =")

    // It's as high above the throat as before, but on the straight piece that replaces the arc.
    [throat, next, ..] = written_points() else panic("there's no wall")
    rise = 20.0 - (400.0 - on_arc * on_arc).sqrt()
    expect on_chord.is_near(rise * F64(next.x) / F64(next.y - throat.y), 0.002)
    expect on_chord < on_arc - 0.1
  })
}

test "the file and its count agree with a model, up to the widest step that a refusal advises" (
  speed: Percentile,
  roundness: Percentile,
  size: Percentile,
  share: Percentile,
) with scenarios {
  height = 10.0.pow(F64(size) / 20.0 - 2.0)
  sizes = "--throat-height {height} --throat-radius {height * F64(roundness - 1) / 20.0}"
  design = "{quick} --mach {1.2 + F64(speed) * 0.015} {sizes} --lines 12 800"
  with_tool(() => {
    expect run_command(design).exit_code == 0
    whole = written_points()
    refusal = run_command("{design} --min-step 1e30").stderr
    widest = contour.Millimeters.read(printed_after(refusal, "--min-step of") else "")
      else panic("no step is advised")

    for step in [widest, widest.mul_div(share, 100, :ceiling) else panic("it's too large")] {
      result = run_command("{design} --min-step {step}")
      points = written_points()
      expect result.exit_code == 0 and points == model_thinned(whole, step)
      expect result.stdout.contains(" {points.size} ({whole.size - points.size} left out)\n")
      expect characteristic_ends().size == 12
    }

    too_wide = widest + 0.000001
    expect run_command("{design} --min-step {too_wide}").stderr == refusal
    expect model_thinned(whole, too_wide).count(point => point.characteristic is not none) < 12
  })
}

test "a step that's longer than the nozzle, or would lose a number, is rejected" with scenarios {
  step = each("0.093223", "30", "1e30")
  reason = "the points can't be that far apart, because the throat and each numbered one must stay"
  with_tool(() => {
    expect run_command("{by_default} --mach 2 --min-step {step} 800") == CommandResult {
      exit_code: 3,
      stderr: "nozzle: {reason}. Try a --min-step of 0.093222 or less.\n",
    }

    expect read_file("wall.csv") == "an earlier design\n"
  })
}

test "a least step doesn't get a rejected design accepted" with scenarios {
  design = "{quick} --mach 2 --throat-height {each("1e-7", "1e-5")} 800"
  with_tool(() => {
    result = run_command("{design} --min-step 0.000001")
    expect result.exit_code == 3 and result == run_command(design)
  })
}

test "a step that spoils a smooth cut is warned of" with scenarios {
  expected = """
    {smooth_cut_warning}
    Flat nozzle for Mach 2, from 50 characteristics
      length             24.43 mm
      exit height        16.87 mm (0.001% from the exact area)
      steepest wall      13.19 degrees
      exit temperature   162.9 K
      points             53 (107 left out)

    Supply pressures for a back pressure of 101.325 kPa, all absolute
      throat chokes at   111.5 kPa
      shock leaves above 176.2 kPa
      open jet needs     317.2 kPa
      jet is matched at  792.8 kPa

    kPa    kg/s  verdict  flow
    800  0.4721  usable   matched, with no shock

    Yes, the supply can run this nozzle. Its lowest usable pressure is 800 kPa.

    """
  with_tool(() => {
    expect run_command("{by_default} --mach 2 --lines 50 --throat-radius 1 --min-step 0.3 800")
      == CommandResult { stdout: expected }
  })
}

test "any fewer lines or any less radius than the default puts a smooth cut in doubt"
    with scenarios {
  (design, step, count) = each(
    ("--lines 50", "0.3", "53 (96 left out)"),
    ("--lines 199", "0.05", "214 (82 left out)"),
    ("--throat-radius 0.2", "0.05", "205 (24 left out)"),
    ("--throat-radius 19.99", "0.05", "213 (84 left out)"),
    ("--throat-radius 19.999999999999996", "0.05", "213 (85 left out)"),
    ("--lines 300 --throat-radius 19", "0.05", "308 (87 left out)"),
    ("--lines 199 --throat-radius 40", "0.05", "215 (81 left out)"),
  )
  with_tool(() => {
    usual = run_command("{by_default} --mach 2 {design} 800").stdout
    expect run_command("{by_default} --mach 2 {design} --min-step {step} 800")
      == CommandResult { stdout: "{smooth_cut_warning}\n{with_count(usual, count)}" }
  })
}

test "with the default lines and radius, losing even one point puts a straight cut in doubt"
    with scenarios {
  (design, step, count) = each(
    ("800", "0.093222", "203 (95 left out)"),
    ("800", "0.045209", "222 (76 left out)"),
    ("800", "0.04521", "220 (78 left out)"),
    ("--throat-radius 20 800", "0.002127", "297 (1 left out)"),
  )
  with_tool(() => {
    usual = run_command("{by_default} --mach 2 {design}").stdout
    expect run_command("{by_default} --mach 2 --min-step {step} {design}")
      == CommandResult { stdout: "{straight_cut_warning}\n{with_count(usual, count)}" }
  })
}

test "more lines and a larger radius still get the warning, in any gas and with a No"
    with scenarios {
  expected = """
    {straight_cut_warning}
    Flat nozzle for Mach 3, from 300 characteristics
      length             29.09 mm
      exit height        12.00 mm (0.000% from the exact area)
      steepest wall      18.33 degrees
      exit temperature   73.26 K
      points             309 (83 left out)

    Supply pressures for a back pressure of 101.325 kPa, all absolute
      throat chokes at   104.5 kPa
      shock leaves above 294.8 kPa
      open jet needs     1297 kPa
      jet is matched at  3242 kPa

    kPa  kg/s  verdict   flow
    100     0  UNUSABLE  none, as it isn't above the back pressure

    No, the supply can't run this nozzle, which needs more than 294.8 kPa.

    """
  helium = "--gamma 1.667 --gas-constant 2077"
  design = "--mach 3 --throat-height 4 --width 25 --lines 300 --throat-radius 10 -o wall.csv"
  with_tool(() => {
    expect run_command("{design} {helium} --min-step 0.03 100")
      == CommandResult { exit_code: 1, stdout: expected }
  })
}

test "the report's warnings go by the file that's written, and by its lines and radius" (
  fineness: Fineness,
  roundness: Roundness?,
  speed: Percentile,
  size: Percentile,
  share: Percentile,
) with scenarios {
  set_time_limit(120s)

  height = 10.0.pow(F64(size) / 33.0 - 1.0)
  radius = roundness.map(drawn => "--throat-radius {drawn.heights * height}") else ""
  sizes = "--throat-height {height} {radius} --lines {fineness.lines}"
  design = "{by_default} --mach {1.2 + F64(speed) * 0.03} {sizes} 800"
  is_in_doubt = fineness.lines < 200 or (roundness is some(drawn) and drawn.heights < 2.0)
  with_tool(() => {
    usual = run_command(design)
    whole = read_file("wall.csv")
    widest = figure_after(run_command("{design} --min-step 1e30").stderr, "--min-step of")
    result = run_command("{design} --min-step {widest * min(F64(share) / 80.0, 1.0).powi(3)}")
    expect result.exit_code == usual.exit_code and result.exit_code is 0 | 1

    due = if is_in_doubt { smooth_cut_warning } else { straight_cut_warning }
    warning = if read_file("wall.csv") == whole { "" } else { "{due}\n" }
    expect warnings_in(result.stdout) == "{warnings_in(usual.stdout)}{warning}"
    expect result.stdout.count("WARNING") == warnings_in(result.stdout).count("WARNING")
    expect (warnings_in(usual.stdout) == "") == (fineness.lines >= 50)
  })
}
