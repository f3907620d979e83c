// The cutting coordinates of the upper wall. The rules here are about the rounded numbers that are
// written, since rounding could merge points that the net kept apart.
import csv
import ./gas { Positive }
import ./geometry { Point }
import ./net { end_of }
import ./nozzle { Nozzle }

part thinning

pub type Millimeters = Decimal(6)

pub data WallPoint {
  x: Millimeters,
  y: Millimeters,
  characteristic: Int?,  // the one that ends here, counting from 1
}

WallPoint is csv.Csv { x as "x_mm", y as "y_mm" }

pub type Contour { pub readonly points: List<WallPoint> }
  claim @points.size >= 2 and @points[0].x == 0
  claim @points[@points.size - 1].characteristic is not none
  claim opens_downstream(@points)

// A wall that narrowed anywhere would compress the flow into a shock.
pub spec fn opens_downstream(points: [WallPoint]) -> Bool {
  every at in 1..points.size {
    points[at - 1].x < points[at].x and points[at - 1].y <= points[at].y
  }
}

const arc_steps = 100

// A point that names no characteristic is left out if it's closer than this to a neighbor, since
// rounding would show as a kink in a spline through them.
const min_gap: Millimeters = 0.002

pub type Uncuttable = too_large | too_small | narrows | rounded_off

pub fn Contour.new(shape: Nozzle, throat_height: Positive) -> Contour {
  // Each characteristic is named exactly once, and no other is.
  claim if succeeds {
    every number: Int {
      result.points.count(point => point.characteristic == number)
        == if 1 <= number <= shape.design.lines { 1 } else { 0 }
    }
  }

  // The point that names it is its end, at full size.
  claim if succeeds {
    every point in result.points { is_at_its_end(point, shape, throat_height) }
  }

  // It starts at the throat and stops where the last characteristic ends. Every point between that
  // names none is on the arc or leads out of it, so there are no stray ones.
  claim if succeeds {
    result.points[0].y == full_size(1.0, throat_height)
      and result.lip().characteristic == shape.design.lines
  }

  claim if succeeds {
    every point in result.points[1..] {
      if point.characteristic is none {
        is_on_arc(point, shape, throat_height) or leads_out(point, shape, throat_height)
      }
    }
  }

  // The exit that's written, and not just the net's, has the area that the target speed needs.
  claim if succeeds {
    (result.area_ratio() / shape.design.gas.area_ratio(shape.design.mach) - 1.0).abs() <= 0.01
  }

  half_height = full_size(1.0, throat_height) else fail Uncuttable.too_large
  var points: List<WallPoint> = [WallPoint { x: 0, y: half_height, characteristic: none }]
  unnamed = throat_arc(shape, throat_height) + lead_out(shape, throat_height)
  for at, line in shape.net.toward_wall {
    invariant points.size > 0 and if at > 0 { points[points.size - 1].characteristic == at }

    end = wall_point(end_of(line), throat_height, at + 1)
    for point in unnamed {
      if point.x - points[points.size - 1].x >= min_gap and end.x - point.x >= min_gap {
        points.push(point)
      }
    }

    points.push(end)
  }

  check_order(points)
  wall = Contour { points }
  area_error = shape.design.area_error(wall.area_ratio())
  if not (area_error.abs() <= nozzle.max_area_error) { fail Uncuttable.rounded_off }

  wall
}

// Few characteristics end on the throat's arc, so it gets points of its own.
fn throat_arc(shape: Nozzle, throat_height: Positive) -> List<WallPoint> {
  claim if succeeds {
    result.size == arc_steps and every point in result {
      point.characteristic is none and is_on_arc(point, shape, throat_height)
    }
  }

  var arc = List<WallPoint>()
  for step in 1..=arc_steps {
    angle = shape.steepest_angle * F64(step) / F64(arc_steps)
    arc.push(wall_point(shape.design.arc_point(angle), throat_height, none))
  }

  arc
}

fn lead_out(shape: Nozzle, throat_height: Positive) -> List<WallPoint> {
  claim if succeeds {
    every point in result {
      point.characteristic is none and leads_out(point, shape, throat_height)
    }
  }

  shape.lead_out().map(place => wall_point(place, throat_height, none))
}

spec fn leads_out(point: WallPoint, shape: Nozzle, throat_height: Positive) -> Bool {
  any place in shape.lead_out() { is_at(point, place, throat_height) }
}

// The wall has turned there through a whole number of hundredths of its steepest angle.
spec fn is_on_arc(point: WallPoint, shape: Nozzle, throat_height: Positive) -> Bool {
  any step in 1..=100 {
    is_at(point, shape.design.arc_point(shape.steepest_angle * F64(step) / 100.0), throat_height)
  }
}

spec fn is_at(point: WallPoint, place: Point, throat_height: Positive) -> Bool {
  full_size(place.x, throat_height) == point.x and full_size(place.y, throat_height) == point.y
}

spec fn is_at_its_end(point: WallPoint, shape: Nozzle, throat_height: Positive) -> Bool {
  number = point.characteristic else return true
  1 <= number <= shape.net.toward_wall.size
    and shape.net.toward_wall[number - 1].last() is some(end)
    and is_at(point, end, throat_height)
}

fn full_size(length: F64, throat_height: Positive) -> Millimeters? {
  Millimeters.from_float(length * throat_height / 2.0, :half_even)
}

fn wall_point(point: Point, throat_height: Positive, characteristic: Int?) -> WallPoint {
  x = full_size(point.x, throat_height) else fail Uncuttable.too_large
  y = full_size(point.y, throat_height) else fail Uncuttable.too_large
  WallPoint { x, y, characteristic }
}

fn check_order(points: [WallPoint]) {
  claim succeeds == opens_downstream(points)

  for at in 1..points.size {
    if points[at].x <= points[at - 1].x { fail Uncuttable.too_small }
    if points[at].y < points[at - 1].y { fail Uncuttable.narrows }
  }
}

pub fn Contour.lip(self) -> WallPoint {
  claim result.x > 0

  @points[@points.size - 1]
}

// The exit's area over the throat's.
pub fn Contour.area_ratio(self) -> F64 { as_float(@lip().y) / as_float(@points[0].y) }

pub fn as_float(length: Millimeters) -> F64 { F64(length.units) / 1e6 }

// How far the wall is above the throat at `x`, in millimeters, if it's cut straight between points.
pub fn Contour.rise_at(self, x: F64) -> F64 {
  at = @points[1..].find_where(point => x <= as_float(point.x)) else panic("x is past the lip")
  (start, end) = (@points[at], @points[at + 1])
  slope = as_float(end.y - start.y) / as_float(end.x - start.x)
  as_float(start.y - @points[0].y) + slope * (x - as_float(start.x))
}

pub fn Contour.to_csv(self) -> Text {
  var writer = csv.Writer.for_programs(',', line_ending: :lf)
  writer.write_header<WallPoint>()
  for point in @points {
    writer.write_record(point) catch _ { panic("each field of a WallPoint fits in one cell") }
  }

  writer.take_text()
}
