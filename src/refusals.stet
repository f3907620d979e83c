// What the user is told when a design is rejected.
import ./contour { StepTooWide, Uncuttable }
import ./net { Flaw }
import ./nozzle { TooCoarse }

const advice = "Try more --lines or a lower --mach."

// A line leans upstream where the wall is very steep, and a rounder throat makes it less so.
const steep_advice = "Try a larger --throat-radius, more --lines or a lower --mach."

pub fn for_flaw(flaw: Flaw) -> Text {
  reason = match flaw {
    :crossing(family, earlier, later) =>
      "characteristics {earlier} and {later} toward the {family.goal} cross"
    :turns_back(family, line) =>
      "characteristic {line} toward the {family.goal} doesn't run downstream"
    :wall_turns_back => "its wall points aren't in downstream order"
  }

  remedy = if flaw is :turns_back(_, _) { steep_advice } else { advice }
  "the net is rejected, because {reason}. {remedy}"
}

pub fn for_coarse_net(sign: TooCoarse) -> Text {
  match sign {
    :wrong_exit_area(error) => {
      percent = (error.abs() * 100.0).to_fixed(2)
      "the net is too coarse, because its exit area is off by {percent}%. {advice}"
    }
    :gap_in_arc =>
      "the net is too coarse for so long a throat. Try more --lines or a smaller --throat-radius."
  }
}

pub table for_contour(reason: Uncuttable) -> Str {
  :too_large   => "the nozzle is too large for its coordinates to be written."
  :too_small   => "two wall points are less than 0.000001 mm apart. Try a larger --throat-height."
  :narrows     => "the net is rejected, because its wall narrows. Try more --lines."
  :rounded_off => "rounding to 0.000001 mm spoils the exit's area. Try a larger --throat-height."
}

pub fn for_step(step: StepTooWide) -> Text {
  reason = "the points can't be that far apart, because the throat and each numbered one must stay"
  "{reason}. Try a --min-step of {step.widest} or less."
}

expect for_flaw(:crossing(:toward_wall, 3, 5))
  == "the net is rejected, because characteristics 3 and 5 toward the wall cross. {advice}"

expect for_flaw(:wall_turns_back).ends_with("order. Try more --lines or a lower --mach.")
