// A model of `--min-step` for the tests, with no thought for speed. The throat and the lip stay.
// Then the numbered points are taken in downstream order, and after them the rest, and each stays
// if it's at least the step from all that have. Where that loses a numbered point, the program has
// to refuse the step.
import ./contour { Millimeters, WallPoint }

pub fn model_thinned(points: [WallPoint], step: Millimeters) -> List<WallPoint> {
  var stayed: List<WallPoint> = [points[0], points[points.size - 1]]
  others = points[1..points.size - 1]
  numbered = others.filter(point => point.characteristic is not none)
  for point in numbered + others.filter(point => point.characteristic is none) {
    if stayed.all(other => (point.x - other.x).abs() >= step) { stayed.push(point) }
  }

  stayed.sorted_by(point => point.x)
}
