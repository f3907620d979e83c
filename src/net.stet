// A net of characteristics that has passed its checks. Where two lines of one family cross, their
// waves pile up into a shock, and nothing that the net says downstream of there is true.
import ./geometry { Line, Point, Side, keeps_to, runs_downstream }

// `earlier` and `later` give the side on which each of two lines stays, in the order they set out.
pub table Family | goal: Str | earlier: Side | later: Side {
  toward_axis    | "axis"    | :below        | :above
  toward_wall    | "wall"    | :above        | :below
}

// Lines are numbered from 1, starting at the throat.
pub type Flaw =
  | turns_back(family: Family, line: Int)
  | crossing(family: Family, earlier: Int, later: Int)
  | wall_turns_back

pub type Net { pub readonly toward_axis: List<Line>, pub readonly toward_wall: List<Line> }
  claim is_orderly(:toward_axis, @toward_axis)
  claim is_orderly(:toward_wall, @toward_wall)
  claim ends_in_order(@toward_wall)

pub spec fn is_line(line: [Point]) -> Bool { line.size >= 2 and runs_downstream(line) }

pub spec fn never_cross(family: Family, earlier: [Point], later: [Point]) -> Bool {
  keeps_to(earlier, family.earlier, later) and keeps_to(later, family.later, earlier)
}

// Every line runs downstream, and no two cross, whether or not they're neighbors.
pub spec fn is_orderly(family: Family, lines: [Line]) -> Bool {
  (every line in lines { is_line(line) }) and every later in 0..lines.size {
    every earlier in 0..later { never_cross(family, lines[earlier], lines[later]) }
  }
}

pub spec fn ends_in_order(lines: [Line]) -> Bool {
  every at in 1..lines.size {
    lines[at - 1].last() is some(before) and lines[at].last() is some(end) and before.x < end.x
  }
}

// The last point of each line in `toward_wall` is its wall point.
pub fn Net.new(take toward_axis: List<Line>, take toward_wall: List<Line>) -> Net {
  claim succeeds
    == (is_orderly(:toward_axis, old toward_axis)
      and is_orderly(:toward_wall, old toward_wall)
      and ends_in_order(old toward_wall))
  claim if succeeds {
    identical(result.toward_axis, old toward_axis)
      and identical(result.toward_wall, old toward_wall)
  }

  check_family(:toward_axis, toward_axis)
  check_family(:toward_wall, toward_wall)
  for at in 1..toward_wall.size {
    if not (end_of(toward_wall[at - 1]).x < end_of(toward_wall[at]).x) { fail Flaw.wall_turns_back }
  }

  Net { toward_axis, toward_wall }
}

pub fn end_of(line: [Point]) -> Point {
  require line.size > 0

  line[line.size - 1]
}

fn check_family(family: Family, lines: [Line]) {
  claim succeeds == is_orderly(family, lines)

  for at, line in lines {
    if line.size < 2 or not geometry.check_runs_downstream(line) {
      fail Flaw.turns_back(family, at + 1)
    }
  }

  for later in 0..lines.size {
    for earlier in 0..later {
      if cross(family, lines[earlier], lines[later]) {
        fail Flaw.crossing(family, earlier + 1, later + 1)
      }
    }
  }
}

fn cross(family: Family, earlier: [Point], later: [Point]) -> Bool {
  proved require runs_downstream(earlier), runs_downstream(later)
  claim result == not never_cross(family, earlier, later)

  not geometry.check_keeps_to(earlier, family.earlier, later)
    or not geometry.check_keeps_to(later, family.later, earlier)
}
