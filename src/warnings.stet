// The warnings that come ahead of the report, and which of them a wall gets.
import ./defaults
import ./gas { Positive }
import ./nozzle { LineCount }

// What the warnings go by. Lengths are in mm.
pub data Wall {
  lines: LineCount,
  throat_height: Positive,
  throat_radius: F64,
  left_out: Int,  // how many points it lost to a least step
}

// Each warning that's due, with a blank line after it.
pub fn text(wall: Wall) -> Text {
  claim result.contains(thinning_warning(wall))

  "{coarse_warning(wall.lines)}{thinning_warning(wall)}"
}

// With fewer, a wall can have the right exit area and still leave waves (even_flow.tests). These
// are limits of their own, and wouldn't change with the default.
const lines_for_smooth_cut = 50
const lines_for_straight_cut = 200

fn coarse_warning(lines: LineCount) -> Text {
  if lines >= lines_for_smooth_cut { return "" }

  smooth = "{lines_for_smooth_cut} or more if you'll cut a smooth curve"
  """
    WARNING: a wall from only {lines} characteristics may leave the flow uneven.
    Use --lines {smooth}, or {lines_for_straight_cut} if you'll cut straight.


    """
}

fn thinning_warning(wall: Wall) -> Str {
  if wall.left_out == 0 { return "" }

  is_below_defaults =
    wall.lines < defaults.lines or wall.throat_radius < defaults.throat_radius(wall.throat_height)
  if is_below_defaults { smooth_cut_warning } else { straight_cut_warning }
}

// Below the defaults, too few points may be left for a curve through them to follow the throat's
// arc (even_flow.tests).
pub const smooth_cut_warning = """
  WARNING: with points left out, even a smooth cut may leave the flow uneven.
  For a smooth cut, use at least the default --lines and --throat-radius, or drop --min-step.


  """

// Otherwise a curve still does, but the corners between straight pieces may be too sharp.
pub const straight_cut_warning = """
  WARNING: with points left out, a straight cut may leave the flow uneven.
  Cut a smooth curve, or drop --min-step.


  """
