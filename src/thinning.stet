// Leaves out points that are too close together for a mill. A point with a number is never one of
// them, since its characteristic would then end at no point of the wall.
part of contour

// The step is wider than the gap between two points that have to stay.
pub data StepTooWide { widest: Millimeters }

pub fn Contour.thinned(self, min_step: Positive) -> Contour {
  // Gaps are whole millionths of a millimeter, so rounding the step up changes no comparison.
  widest = @widest_step()
  step = Millimeters.from_float(min_step, :ceiling) else fail StepTooWide { widest }
  if step > widest { fail StepTooWide { widest } }

  var points: List<WallPoint> = [@points[0]]
  for at in 1..@points.size {
    point = @points[at]
    has_room = point.x - points[points.size - 1].x >= step
      and @points[at..].all(later => later.characteristic is none or later.x - point.x >= step)
    if has_room or point.characteristic is not none { points.push(point) }
  }

  Contour { points }
}

// The least gap among the throat and the points that have a number, of which the lip is the last.
fn Contour.widest_step(self) -> Millimeters {
  var least = @lip().x, last_x = @points[0].x
  for point in @points[1..] {
    if point.characteristic is none { continue }

    least = min(least, point.x - last_x)
    last_x = point.x
  }

  least
}
