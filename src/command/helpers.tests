// What the tests of the whole command share: options to start from, and ways to read its output.
import csv
import server/scenarios { read_file }
import /src/contour

// The options that most tests start from, with the default lines and radius. An option that's given
// twice takes its last value, so a test changes one of these by giving it again.
pub const by_default = "--throat-height 10 --width 25 --out wall.csv"

// The same with a sharp throat and only five lines, which is quick to trace.
pub const quick = "{by_default} --throat-radius 0 --lines 5"

// How the report begins for `by_default` at Mach 2.
pub const mach_two_summary = """
  Flat nozzle for Mach 2, from 200 characteristics
    length             29.49 mm
    exit height        16.87 mm (0.000% from the exact area)
    steepest wall      12.95 degrees
    exit temperature   162.9 K

  Supply pressures for a back pressure of 101.325 kPa, all absolute
    throat chokes at   111.5 kPa
    shock leaves above 176.2 kPa
    open jet needs     317.2 kPa
    jet is matched at  792.8 kPa

  """

pub fn written_points() -> List<contour.WallPoint> {
  csv.decode<contour.WallPoint>(read_file("wall.csv") else panic("it wasn't written"), ',')
}

pub fn characteristic_ends() -> List<contour.WallPoint> {
  written_points().filter(point => point.characteristic is not none)
}

pub fn figure_after(text: Str, label: Str) -> F64 {
  (_, some(rest)) = text.cut_text("{label} ") else panic("the label is missing")
  rest.trim_start().cut(' ').0.to_float() else panic("no number follows it")
}

// The figure just as it's printed, if there's one.
pub fn printed_after(text: Str, label: Str) -> Text? {
  word = (try text.cut_text("{label} ").1).cut(' ').0
  if word.to_float() is none { none } else { word }
}
