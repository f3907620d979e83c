// The ways to cut a wall from its coordinates. Each gives a line of straight pieces, in mm, for a
// flow solver to blow gas through.
import ./contour { Contour, as_float }
import ./gas
import ./geometry { Line, Point }
import ./nozzle { Design, Nozzle }

pub fn corners(wall: Contour) -> Line {
  wall.points.map(point => Point { x: as_float(point.x), y: as_float(point.y) })
}

// The wall as it's cut in straight pieces from each point to the next.
pub fn straight_cut(design: Design, throat_height: gas.Positive = 10.0) -> Line {
  corners(Contour(Nozzle(design), throat_height))
}

// The wall as it's cut along a cubic spline through the points, which leaves the lip level.
pub fn smooth_cut(design: Design, throat_height: gas.Positive = 10.0) -> Line {
  spline_through(straight_cut(design, throat_height))
}

pub fn spline_through(points: Line) -> Line {
  (runs, chords) = runs_and_chords(points)
  var slopes = List.filled(points.size, 0.0)
  for at in 1..runs.size {
    slopes[at] = (chords[at - 1] * runs[at] + chords[at] * runs[at - 1]) / (runs[at - 1] + runs[at])
  }

  slopes[0] = 2.0 * chords[0] - slopes[1]
  curve_through(points, slopes)
}

// The spline whose curvature never jumps. It has none at the throat, and none at the lip unless
// it's made to end level. Each sweep at least halves the error in the slopes.
pub fn natural_spline_through(points: Line, ends_level: Bool) -> Line {
  (runs, chords) = runs_and_chords(points)
  lip = runs.size
  var slopes = List.filled(points.size, 0.0)
  for _ in 0..60 {
    slopes[0] = (3.0 * chords[0] - slopes[1]) / 2.0
    for at in 1..lip {
      from_before = (3.0 * chords[at - 1] - slopes[at - 1]) * runs[at]
      from_after = (3.0 * chords[at] - slopes[at + 1]) * runs[at - 1]
      slopes[at] = (from_before + from_after) / (2.0 * (runs[at - 1] + runs[at]))
    }

    if not ends_level {
      slopes[lip] = (3.0 * chords[lip - 1] - slopes[lip - 1]) / 2.0
    }
  }

  curve_through(points, slopes)
}

// The length along x and the slope of the straight piece from each point to the next.
fn runs_and_chords(points: Line) -> (List<F64>, List<F64>) {
  runs = List.filled_by(points.size - 1, at => points[at + 1].x - points[at].x)
  chords = List.filled_by(runs.size, at => (points[at + 1].y - points[at].y) / runs[at])
  (runs, chords)
}

// Cubic pieces, which have these slopes at the points.
fn curve_through(points: Line, slopes: [F64]) -> Line {
  (runs, chords) = runs_and_chords(points)
  var wall: Line = [points[0]]
  for at, chord in chords {
    for piece in 1..=20 {
      share = F64(piece) / 20.0
      bulge = (slopes[at] - chord) * (1.0 - share) - (slopes[at + 1] - chord) * share
      run = share * runs[at]
      wall.push(Point {
        x: points[at].x + run,
        y: points[at].y + run * (chord + (1.0 - share) * bulge),
      })
    }
  }

  wall
}
