fn mach_two(lines: nozzle.LineCount) -> Nozzle {
  Nozzle(nozzle.Design { gas: gas.air, mach: 2.0, throat_radius: 4.0, lines })
}

test "the file runs from the throat to the lip, in millimeters" {
  contour = Contour(mach_two(30), 10.0)
  text = contour.to_csv()
  expect text.starts_with("x_mm,y_mm,characteristic\n0.000000,5.000000,\n")
  expect csv.decode<WallPoint>(text, ',') == contour.points
  expect contour.points.filter_map(point => point.characteristic)
    == List.filled_by(30, at => at + 1)
  expect (contour.lip().y - 8.4375).abs() < 0.001
}

test "a size that the coordinates can't hold is refused" {
  expect Contour(mach_two(10), 1e-6) fails :too_small
  expect Contour(mach_two(10), 1e13) fails :too_large
}

test "a wall whose exit area is lost in the rounding is refused" {
  // The throat and the lip would be 5 and 8 millionths of a millimeter high, and not 5 and 8.43.
  expect Contour(mach_two(5), 1e-5) fails :rounded_off
}

test "a wall that narrows is refused" {
  points = [
    WallPoint { x: 0, y: 5, characteristic: none },
    WallPoint { x: 1, y: 4.999999, characteristic: 1 },
  ]
  expect check_order(points) fails :narrows
}

test "the throat's arc is cut in small steps, even from a coarse net" {
  shape = mach_two(5)
  arc_end = 20.0 * shape.steepest_angle.sin()
  contour = Contour(shape, 10.0)
  for step in 0..=200 {
    x = arc_end * F64(step) / 200.0
    expect x.hypot(20.0 - contour.rise_at(x)).is_near(20.0, 1e-4)
  }
}
