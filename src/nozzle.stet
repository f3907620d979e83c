// Designs a flat nozzle by the method of characteristics. Only the upper half is traced, in units
// of half the throat's height.
//
// The wall turns outward at the throat, and sends waves toward the axis. Each reflects there and
// heads back to the wall, which turns inward by just enough to cancel it.
import ./gas { AboveOne, Gas }
import ./geometry { Line, Point, meet }
import ./net { Net }
import ./roots

part throat

// Checking every pair of lines takes time in proportion to the cube of their number.
pub type LineCount = Int where 2 <= it <= 1000

pub data Design {
  gas: Gas,
  mach: AboveOne,
  throat_radius: F64,  // in halves of the throat's height
  lines: LineCount,
}

pub type Nozzle {
  pub readonly design: Design,
  pub readonly net: Net,
  pub readonly steepest_angle: F64,
  pub readonly area_error: F64,
}
  claim @net.toward_axis.size == @design.lines and @net.toward_wall.size == @design.lines
  claim @area_error.abs() <= 0.01

// The net never uses the conservation of mass, so the area of its exit is a test of all of it.
pub const max_area_error = 0.01

// The share by which an exit is too large, given its area over the throat's.
pub fn Design.area_error(self, area_ratio: F64) -> F64 { area_ratio / @gas.area_ratio(@mach) - 1.0 }

pub type TooCoarse = wrong_exit_area(error: F64) | gap_in_arc

// The flow's state, as the two quantities that characteristics carry unchanged.
type Flow {
  toward_axis: F64,  // the Prandtl-Meyer angle plus the direction
  toward_wall: F64,  // the Prandtl-Meyer angle less the direction
  mach_angle: F64,
}

fn Flow.new(fluid: Gas, toward_axis: F64, toward_wall: F64) -> Flow {
  Flow { toward_axis, toward_wall, mach_angle: fluid.mach_angle((toward_axis + toward_wall) / 2.0) }
}

fn Flow.direction(self) -> F64 { (@toward_axis - @toward_wall) / 2.0 }

// Each segment takes the mean of the angles at its two ends, which makes the net second-order.
fn mean_direction(start: Flow, end: Flow) -> F64 { (start.direction() + end.direction()) / 2.0 }

fn angle_toward_axis(start: Flow, end: Flow) -> F64 {
  mean_direction(start, end) - (start.mach_angle + end.mach_angle) / 2.0
}

fn angle_toward_wall(start: Flow, end: Flow) -> F64 {
  mean_direction(start, end) + (start.mach_angle + end.mach_angle) / 2.0
}

type Node { point: Point, flow: Flow }

// A characteristic that's still being traced.
type Wave { trail: Line = [], tip: Node }

fn Wave.advance(edit self, node: Node) {
  @trail.push(@tip.point)
  @tip = node
}

fn Wave.ending_at(self, end: Point) -> Line { @trail + [@tip.point, end] }

const throat_center = Point { x: 0.0, y: 0.0 }

// The Prandtl-Meyer angle where this line reaches the axis. Even steps in the cotangent of the
// Mach angle make the waves weakest near the sonic line, where their slopes change fastest.
fn Design.turn_on_axis(self, number: Int) -> F64 {
  cotangent = gas.mach_cotangent(@mach) * F64(number) / F64(@lines)
  @gas.prandtl_meyer(cotangent.hypot(1.0))
}

// Traces a characteristic from the wall to the axis, across the waves that are rising toward the
// wall, and adds its reflection to them.
fn descend(fluid: Gas, start: Node, edit rising: List<Wave>) -> Line {
  claim rising.size == old rising.size + 1

  // Each meeting becomes a corner of both lines, or the check for crossings couldn't see it.
  claim result.size == rising.size + 1
  claim every at, wave in rising { identical(wave.tip.point, result[at + 1]) }
  claim every at, wave in old rising { identical(rising[at].trail, wave.trail + [wave.tip.point]) }

  var falling = Wave { tip: start }
  for at, edit wave in rising {
    invariant falling.trail.size == at
    invariant every done in 0..at {
      identical(rising[done].tip.point, (falling.trail + [falling.tip.point])[done + 1])
        and identical(rising[done].trail, (old rising)[done].trail + [(old rising)[done].tip.point])
    }

    flow = Flow(fluid, start.flow.toward_axis, wave.tip.flow.toward_wall)
    point = meet(
      falling.tip.point,
      angle_toward_axis(falling.tip.flow, flow),
      wave.tip.point,
      angle_toward_wall(wave.tip.flow, flow),
    )
    falling.advance(Node { point, flow })
    wave.advance(Node { point, flow })
  }

  flow = Flow(fluid, start.flow.toward_axis, start.flow.toward_axis)
  point = meet(throat_center, 0.0, falling.tip.point, angle_toward_axis(falling.tip.flow, flow))
  rising.push(Wave { tip: Node { point, flow } })
  falling.ending_at(point)
}

// Continues the wall to where a wave meets it. The wall there takes the direction of the flow
// behind the wave, so nothing is reflected.
fn cancel(wall: Node, wave: Node) -> Node {
  point = meet(
    wall.point,
    mean_direction(wall.flow, wave.flow),
    wave.point,
    angle_toward_wall(wave.flow, wave.flow),
  )
  Node { point, flow: wave.flow }
}

pub fn Nozzle.new(design: Design) -> Nozzle {
  var toward_axis = List<Line>(), toward_wall = List<Line>(), rising = List<Wave>()

  // No wave has come back when the first one leaves, so the wall has done all of the turning.
  first_flow = Flow(design.gas, design.turn_on_axis(1), 0.0)
  var wall = Node { point: design.arc_point(first_flow.direction()), flow: first_flow }
  toward_axis.push(descend(design.gas, wall, edit rising))

  for sent in 1..design.lines {
    invariant toward_axis.size == sent and toward_wall.size + rising.size == sent

    turn = design.turn_on_axis(sent + 1)
    while rising.size > 0 and design.landing(wall, rising[0].tip, turn) is some(landed) {
      wall = landed
      toward_wall.push(rising.remove(0).ending_at(wall.point))
    }

    next = rising.first() else fail TooCoarse.gap_in_arc
    wall = design.launch(wall, next.tip, turn)
    toward_axis.push(descend(design.gas, wall, edit rising))
  }

  // The axis has reached the target speed, so the rest of the wall only straightens the flow.
  steepest_angle = wall.flow.direction()
  for wave in rising {
    wall = cancel(wall, wave.tip)
    toward_wall.push(wave.ending_at(wall.point))
  }

  checked = Net(toward_axis, toward_wall)
  area_error = design.area_error(wall.point.y)
  if not (area_error.abs() <= max_area_error) { fail TooCoarse.wrong_exit_area(area_error) }

  Nozzle { design, net: checked, steepest_angle, area_error }
}
