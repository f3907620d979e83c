// The wall leaves the throat along a circular arc, which is a sharp corner if its radius is 0.
//
// The first waves come back while the wall is still turning outward. They end on the arc and
// aren't canceled, so the characteristics that leave it afterward carry their reflections.
part of nozzle

// The point of the arc where the wall has turned through `angle`.
pub fn Design.arc_point(self, angle: F64) -> Point {
  Point { x: @throat_radius * angle.sin(), y: 1.0 + @throat_radius * (1.0 - angle.cos()) }
}

// Points on the stretch of wall between the arc and the next characteristic's end, if it's over a
// tenth as long as the arc. Without them, a spline would carry the direction of the arc's last step
// into it. Each is twice as far out as the one before, on the parabola that continues the arc.
pub fn Nozzle.lead_out(self) -> Line {
  start = @design.arc_point(@steepest_angle)
  end = @net.toward_wall.map(line => net.end_of(line)).first_where(point => point.x > start.x)
    else return []
  run = end.x - start.x
  if not (0.0 < start.x < 10.0 * run) { return [] }

  tangent_rise = run * @steepest_angle.tan()
  sag = start.y + tangent_rise - end.y
  List.filled_by(lead_out_steps, step => {
    share = 0.5.powi(lead_out_steps - step)
    Point { x: start.x + share * run, y: start.y + share * (tangent_rise - share * sag) }
  })
}

const lead_out_steps = 10

// The arc at `angle`, with the flow that it would have if this wave ended there.
fn Design.arc_node(self, wave: Node, angle: F64) -> Node {
  carried = wave.flow.toward_wall
  Node { point: @arc_point(angle), flow: Flow(@gas, carried + 2.0 * angle, carried) }
}

// How far the arc at `angle` is past the path of a rising wave. It's negative until they meet.
fn Design.overshoot(self, wave: Node, angle: F64) -> F64 {
  node = @arc_node(wave, angle)
  geometry.clearance(node.point, wave.point, angle_toward_wall(wave.flow, node.flow))
}

// The wall's angle that would send `turn` toward the axis, from the end of this wave.
fn launch_angle(wave: Node, turn: F64) -> F64 { (turn - wave.flow.toward_wall) / 2.0 }

// Returns where a wave meets the arc after `wall`, unless the characteristic that carries `turn`
// leaves the arc first.
fn Design.landing(self, wall: Node, wave: Node, turn: F64) -> Node? {
  limit = launch_angle(wave, turn)
  if not (@overshoot(wave, limit) >= 0.0) { return none }

  @arc_node(
    wave,
    roots.bisect(wall.flow.direction(), limit, angle => @overshoot(wave, angle) >= 0.0),
  )
}

// Returns where the characteristic that carries `turn` leaves the arc. That's between `wall` and
// the next wave to land, so the wave that arrives there is interpolated from those two.
fn Design.launch(self, wall: Node, wave: Node, turn: F64) -> Node {
  past_wall = @overshoot(wall, launch_angle(wall, turn))
  short_of_wave = -@overshoot(wave, launch_angle(wave, turn))
  share = past_wall / (past_wall + short_of_wave)
  carried = wall.flow.toward_wall + share * (wave.flow.toward_wall - wall.flow.toward_wall)
  flow = Flow(@gas, turn, carried)
  Node { point: @arc_point(flow.direction()), flow }
}
