// Thins a wall just as the ticket words it, with no thought for speed or for the characteristics.
import ./contour { Millimeters, WallPoint }

pub fn model_thinned(points: [WallPoint], step: Millimeters) -> List<WallPoint> {
  var stayed: List<WallPoint> = [points[0], points[points.size - 1]]
  others = points[1..points.size - 1]
  numbered = others.filter(point => point.characteristic is not none)
  for point in numbered + others.filter(point => point.characteristic is none) {
    if stayed.all(other => (point.x - other.x).abs() >= step) { stayed.push(point) }
  }

  stayed.sorted_by(point => point.x)
}
