// Points and lines in the plane of the nozzle. x runs downstream from the throat, and y up from
// the axis.

pub data Point { x: F64, y: F64 }

// The corners of a line that's made of straight segments.
pub type Line = List<Point>

pub type Side = above | below

// Returns where two straight lines meet, given a point on each and its angle from the axis.
pub fn meet(first: Point, first_angle: F64, second: Point, second_angle: F64) -> Point {
  along = -clearance(first, second, second_angle) / (second_angle - first_angle).sin()
  Point { x: first.x + along * first_angle.cos(), y: first.y + along * first_angle.sin() }
}

// Returns how far `point` is to the right of someone who leaves `start` at `angle`.
pub fn clearance(point: Point, start: Point, angle: F64) -> F64 {
  (point.x - start.x) * angle.sin() - (point.y - start.y) * angle.cos()
}

pub spec fn runs_downstream(line: [Point]) -> Bool {
  every at in 1..line.size { line[at - 1].x < line[at].x }
}

pub fn check_runs_downstream(line: [Point]) -> Bool {
  claim result == runs_downstream(line)

  for at in 1..line.size {
    if not (line[at - 1].x < line[at].x) { return false }
  }

  true
}

// A point on the segment is on both sides of it, and one that isn't a number is on neither.
pub fn is_on_side(point: Point, side: Side, start: Point, end: Point) -> Bool {
  lift = (end.x - start.x) * (point.y - start.y) - (end.y - start.y) * (point.x - start.x)
  match side {
    :above => lift >= 0.0
    :below => lift <= 0.0
  }
}

// Each corner of `line` is on that side of `other`, wherever `other` reaches the same x.
pub spec fn keeps_to(line: [Point], side: Side, other: [Point]) -> Bool {
  every at in 1..other.size {
    every point in line {
      if other[at - 1].x <= point.x <= other[at].x {
        is_on_side(point, side, other[at - 1], other[at])
      }
    }
  }
}

// Walks down both lines together, so it takes time in proportion to their lengths.
pub fn check_keeps_to(line: [Point], side: Side, other: [Point]) -> Bool {
  proved require runs_downstream(line), runs_downstream(other)
  claim result == keeps_to(line, side, other)

  proof corners_are_in_order(line)
  var passed = 0
  for at in 1..other.size {
    invariant 0 <= passed <= line.size
    invariant if at <= other.size {
      every done in 0..passed { line[done].x < other[at - 1].x }
    }

    start = other[at - 1]
    end = other[at]
    while passed < line.size and line[passed].x < end.x {
      point = line[passed]
      if start.x <= point.x and not is_on_side(point, side, start, end) { return false }
      passed += 1
    }

    // A corner that's level with the joint belongs to the next segment too, so it isn't passed yet.
    if line.get(passed) is some(point) and point.x == end.x {
      if not is_on_side(point, side, start, end) { return false }
    }
  }

  true
}

proof fn corners_are_in_order(line: [Point]) {
  require runs_downstream(line)
  claim every later in 0..line.size {
    every earlier in 0..later { line[earlier].x < line[later].x }
  }

  if line.size > 1 { corners_are_in_order(line[..line.size - 1]) }
}
