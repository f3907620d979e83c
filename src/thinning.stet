// Leaves out points that are too close together for a mill. A point with a number is never one of
// them, since its characteristic would then end at no point of the wall.
part of contour

// The step is wider than the gap between two points that have to stay.
pub data StepTooWide { widest: Millimeters }

// No two points are closer along x than the step, whether or not they're neighbors.
pub spec fn is_spaced(points: [WallPoint], step: Millimeters) -> Bool {
  every later in 0..points.size {
    every earlier in 0..later { points[later].x - points[earlier].x >= step }
  }
}

// The throat and the points that have a number are all that far apart.
spec fn allows(points: [WallPoint], step: Millimeters) -> Bool {
  every later in 0..points.size {
    every earlier in 0..later {
      if must_stay(points, earlier) and must_stay(points, later) {
        points[later].x - points[earlier].x >= step
      }
    }
  }
}

spec fn must_stay(points: [WallPoint], at: Int) -> Bool {
  at == 0 or points[at].characteristic is not none
}

pub fn Contour.thinned(self, min_step: Positive) -> Contour {
  // A step is refused only if it has to be, and otherwise the points are that far apart.
  claim if Millimeters.from_float(min_step, :ceiling) is some(gap) and allows(@points, gap) {
    succeeds and is_spaced(result.points, gap)
  } else {
    fails
  }

  // No point is moved or added.
  claim if succeeds {
    every point in result.points { @points.has(point) }
  }

  // So counting the points tells whether the wall has changed.
  claim if succeeds {
    result.points.size < @points.size or result.points == @points
  }

  // The throat and the lip stay, and each characteristic is named just as often as before.
  claim if succeeds { result.points[0] == @points[0] and result.lip() == @lip() }
  claim if succeeds {
    every number: Int {
      result.points.count(point => point.characteristic == number)
        == @points.count(point => point.characteristic == number)
    }
  }

  // Gaps are whole millionths of a millimeter, so rounding the step up changes no comparison.
  widest = @widest_step()
  step = Millimeters.from_float(min_step, :ceiling) else fail StepTooWide { widest }
  if step > widest { fail StepTooWide { widest } }

  var points: List<WallPoint> = [@points[0]]
  for at in 1..@points.size {
    invariant points.size > 0 and points[0] == @points[0]
    invariant opens_downstream(points) and is_spaced(points, step)
    invariant every kept in points { @points.has(kept) }
    invariant points.size < at or points == @points[..at]
    invariant points[points.size - 1].y <= @points[at - 1].y
    invariant points[points.size - 1].x <= @points[at - 1].x
    invariant if must_stay(@points, at - 1) { points[points.size - 1] == @points[at - 1] }
    invariant every later in at..@points.size {
      if must_stay(@points, later) { @points[later].x - points[points.size - 1].x >= step }
    }

    invariant every number: Int {
      points.count(kept => kept.characteristic == number)
        == @points[..at].count(kept => kept.characteristic == number)
    }

    point = @points[at]
    has_room = point.x - points[points.size - 1].x >= step
      and @points[at..].all(later => later.characteristic is none or later.x - point.x >= step)
    prove every later in at + 1..@points.size {
      if must_stay(@points, later) and (has_room or must_stay(@points, at)) {
        @points[later].x - point.x >= step
      }
    }

    if has_room or point.characteristic is not none { points.push(point) }
  }

  Contour { points }
}

// The least gap among the throat and the points that have a number, of which the lip is the last.
fn Contour.widest_step(self) -> Millimeters {
  claim every step: Millimeters { (step <= result) == allows(@points, step) }

  var least = @lip().x, last = 0
  for at in 1..@points.size {
    invariant 0 <= last < at and must_stay(@points, last)
    invariant every done in 0..at {
      @points[done].x <= @points[at - 1].x
        and if must_stay(@points, done) { done <= last and @points[done].x <= @points[last].x }
    }

    invariant least <= @lip().x and allows(@points[..at], least)
    invariant every step: Millimeters {
      if allows(@points, step) { step <= least }
    }

    if @points[at].characteristic is none { continue }

    least = min(least, @points[at].x - @points[last].x)
    last = at
  }

  least
}
