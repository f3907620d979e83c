// The report that's printed: the nozzle, a row for each supply pressure, advice and the verdict.
import unicode
import ./contour { Contour, as_float }
import ./gas { Positive }
import ./nozzle { Nozzle }
import ./rounding { figure, rounded_down, rounded_up }
import ./supply { Regime, Run, Tunnel, is_started }
import ./tank { Tank }

// `left_out` counts the points that were lost to a least step, and is none if there was no step.
pub fn text(shape: Nozzle, wall: Contour, tunnel: Tunnel, runs: [Run], left_out: Int?) -> Text {
  figures = summary(shape, wall, tunnel, left_out)
  rows = pressure_table(tunnel, runs) + short_row_advice(tunnel, runs)
  "{figures}\n{rows}\n{verdict(wall, tunnel, runs)}\n"
}

fn summary(shape: Nozzle, wall: Contour, tunnel: Tunnel, left_out: Int?) -> Text {
  area_error = (shape.design.area_error(wall.area_ratio()).abs() * 100.0).to_fixed(3)
  points =
    left_out.map(count => "  points             {wall.points.size} ({count} left out)\n") else ""
  lasting = lasting_pressure(tunnel).map(kpa => "  supply lasts below {kpa} kPa\n") else ""
  exit_temperature = tunnel.temperature * tunnel.gas.temperature_ratio(tunnel.mach)
  """
    Flat nozzle for Mach {tunnel.mach}, from {shape.design.lines} characteristics
      length             {figure(as_float(wall.lip().x))} mm
      exit height        {figure(2.0 * as_float(wall.lip().y))} mm ({area_error}% from the exact area)
      steepest wall      {figure(shape.steepest_angle.to_degrees())} degrees
      exit temperature   {figure(exit_temperature)} K
    {points}
    Supply pressures for a back pressure of {tunnel.back_pressure} kPa, all absolute
      throat chokes at   {figure(tunnel.choking_pressure())} kPa
      shock leaves above {needed_pressure(wall, tunnel)} kPa
      open jet needs     {open_jet_pressure(wall, tunnel)} kPa
      jet is matched at  {figure(tunnel.matched_pressure())} kPa
    {lasting}
    """
}

// The numbers come first, and line up on the right. The seconds are only given if there's a tank.
fn pressure_table(tunnel: Tunnel, runs: [Run]) -> Text {
  units: List<Text> = if tunnel.tank is none { ["kPa", "kg/s"] } else { ["kPa", "kg/s", "seconds"] }
  var rows: List<List<Text>> = [units + ["verdict", "flow"]]
  for run in runs { rows.push(row(tunnel, run)) }
  unicode.format_table(rows, List.filled(units.size, unicode.Align.right))
}

fn row(tunnel: Tunnel, run: Run) -> List<Text> {
  // The mark is in the last column but one.
  claim result.size == (if tunnel.tank is none { 4 } else { 5 })
    and (result[result.size - 2] == "usable") == run.is_usable()
  claim (result[result.size - 2] == "SHORT") == (is_started(run.regime) and not run.lasts)
  claim if run.regime is :shock_inside(_) { result[result.size - 2] == "UNUSABLE" }

  mark = if run.is_usable() { "usable" } else if run.is_short() { "SHORT" } else { "UNUSABLE" }
  (kpa, mass_flow, flow) = ("{run.pressure}", figure(run.mass_flow), describe(run.regime))
  if tunnel.tank is some(source) {
    [kpa, mass_flow, duration(tunnel, source, run), mark, flow]
  } else {
    [kpa, mass_flow, mark, flow]
  }
}

fn duration(tunnel: Tunnel, source: Tank, run: Run) -> Text {
  if not is_started(run.regime) { return "-" }

  match source.endurance(tunnel.draw(run.pressure)) {
    :steady => "steady"
    :seconds(seconds) => rounded_down(seconds)
  }
}

fn describe(regime: Regime) -> Text {
  match regime {
    :no_flow => "none, as it isn't above the back pressure"
    :subsonic => "subsonic throughout"
    :shock_inside(shock) => "shock inside at x = {figure(shock.x)} mm, Mach {figure(shock.mach)}"
    :may_separate => "strong shocks at the lip; an open jet may separate"
    :overexpanded => "oblique shocks outside the exit"
    :matched => "matched, with no shock"
    :underexpanded => "expands further outside the exit"
  }
}

// A blank line, and then one for each SHORT row. It's empty if there are none.
fn short_row_advice(tunnel: Tunnel, runs: [Run]) -> Text {
  source = tunnel.tank else return ""
  lines =
    runs.filter(run => run.is_short()).map(run => what_would_last(tunnel, source, run.pressure))
  if lines.is_empty() { "" } else { "\n{lines.join("\n")}\n" }
}

fn what_would_last(tunnel: Tunnel, source: Tank, pressure: Positive) -> Text {
  if pressure >= source.pressure { return "{pressure} kPa isn't below the tank's pressure." }

  // A figure that its option would refuse isn't given as one to take.
  volume = advised_volume(tunnel, pressure).map(liters => "{liters} liters or more")
    else "over 1e30 liters"
  width = advised_width(tunnel, pressure).map(mm => "{mm} mm or less") else "under 1e-30 mm"
  "{pressure} kPa takes a tank of {volume}, or a width of {width}."
}

fn advised_volume(tunnel: Tunnel, pressure: Positive) -> Text? {
  // With the volume as it's printed, or more, a pressure that starts the nozzle is usable.
  claim if result is some(printed) {
    printed.to_float() is some(shown) and every wall: Contour {
      every volume: Positive {
        if tunnel.with_volume(volume).run(wall, pressure) returns again {
          if volume >= shown and is_started(tunnel.run(wall, pressure).regime) { again.is_usable() }
        }
      }
    }
  }

  rounded_up(try tunnel.volume_to_last(pressure))
}

fn advised_width(tunnel: Tunnel, pressure: Positive) -> Text? {
  // With the width as it's printed, or less, a pressure that starts the nozzle is usable.
  claim if result is some(printed) {
    printed.to_float() is some(shown) and every wall: Contour {
      every width: Positive {
        if tunnel.with_width(width).run(wall, pressure) returns again {
          if width <= shown and is_started(tunnel.run(wall, pressure).regime) { again.is_usable() }
        }
      }
    }
  }

  rounded_down(try tunnel.width_to_last(pressure))
}

fn verdict(wall: Contour, tunnel: Tunnel, runs: [Run]) -> Text {
  // It takes one and the same pressure to start the nozzle and to last.
  claim result.starts_with("Yes") == any run in runs { is_started(run.regime) and run.lasts }

  // A "Yes" never stands alone if the pressure that it names may separate.
  claim if supply.lowest_usable(runs) is some(lowest) {
    every run in runs {
      if run.pressure == lowest and run.regime is :may_separate {
        result.contains("An open jet may separate at ")
      }
    }
  }

  how_long = if tunnel.tank is some(source) { " for {source.run_time} s" } else { "" }
  if supply.lowest_usable(runs) is some(pressure) {
    yes =
      "Yes, the supply can run this nozzle{how_long}. Its lowest usable pressure is {pressure} kPa."
    may_separate = runs.any(run => run.pressure == pressure and run.regime is :may_separate)
    return if may_separate { "{yes}\n{open_jet_caution(wall, tunnel, runs)}" } else { yes }
  }

  if runs.any(run => run.is_short()) { return "No, the supply can't run this nozzle{how_long}." }

  "No, the supply can't run this nozzle, which needs more than {needed_pressure(wall, tunnel)} kPa."
}

fn open_jet_caution(wall: Contour, tunnel: Tunnel, runs: [Run]) -> Text {
  claim result.starts_with("An open jet may separate at ")

  if supply.lowest_holding_jet(runs) is some(pressure) {
    return "An open jet may separate at that pressure. The lowest that holds one is {pressure} kPa."
  }

  needed = open_jet_pressure(wall, tunnel)
  "An open jet may separate at every usable pressure, and needs more than {needed} kPa."
}

// The figure above which the shock leaves.
fn needed_pressure(wall: Contour, tunnel: Tunnel) -> Text {
  // Any pressure above the figure, as it's printed, is usable if it lasts.
  claim result.to_float() is some(shown) and every pressure: Positive {
    if pressure > shown and tunnel.lasts(pressure) { tunnel.run(wall, pressure).is_usable() }
  }

  rounded_up(tunnel.starts_above(wall))
}

// The figure above which an open jet holds.
fn open_jet_pressure(wall: Contour, tunnel: Tunnel) -> Text {
  // Any pressure above the figure, as it's printed, is usable if it lasts, and isn't marked "may
  // separate".
  claim result.to_float() is some(shown) and every pressure: Positive {
    if pressure > shown {
      tunnel.run(wall, pressure).is_usable() == tunnel.lasts(pressure)
        and tunnel.run(wall, pressure).regime is not :may_separate
    }
  }

  rounded_up(max(tunnel.starts_above(wall), tunnel.separation_pressure()))
}

// The figure below which the supply lasts, if there's a tank.
fn lasting_pressure(tunnel: Tunnel) -> Text? {
  claim (result is none) == (tunnel.tank is none)

  // The figure, as it's printed, isn't above the tank's pressure, and any pressure below it lasts.
  claim if result is some(printed) and tunnel.tank is some(source) {
    printed.to_float() is some(shown) and shown <= source.pressure and every pressure: Positive {
      if pressure < shown { tunnel.lasts(pressure) }
    }
  }

  rounded_down(try tunnel.lasts_below())
}

// Any pressure between the printed "shock leaves above" and "supply lasts below" is usable.
pub proof fn usable_between_figures(wall: Contour, tunnel: Tunnel, pressure: Positive) {
  claim if needed_pressure(wall, tunnel).to_float() is some(low)
      and lasting_pressure(tunnel) is some(printed)
      and printed.to_float() is some(high)
      and low < pressure < high {
    tunnel.run(wall, pressure).is_usable()
  }
}
