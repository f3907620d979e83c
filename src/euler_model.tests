// Blows gas through a wall with a method that shares nothing with the design: the steady Euler
// equations, marched downstream in finite volumes. It knows no characteristics, and would show any
// wave or shock that the wall left in the flow.
import ./evenness { Unevenness }
import ./geometry { Line }

// With fewer cells, the march itself loses enough pressure along the wall to show at Mach 4.
const cell_count = 400

// The march needs supersonic flow, so it starts just above the speed of sound.
const throat_mach = 1.01

// The units make the supply's pressure and density both 1.
data State { density: F64, u: F64, v: F64, pressure: F64 }

// Mass, momentum along the axis and momentum across it.
type Flux = [F64; 3]

fn State.mach(self, gamma: F64) -> F64 { @u.hypot(@v) / (gamma * @pressure / @density).sqrt() }

// The flux through a face whose normal is (x, y).
fn State.flux(self, x: F64, y: F64) -> Flux {
  mass = @density * (@u * x + @v * y)
  [mass, mass * @u + @pressure * x, mass * @v + @pressure * y]
}

// The supersonic state that has this flux along the axis, and the supply's total enthalpy.
fn state_of(flux: Flux, gamma: F64) -> State {
  heat = gamma / (gamma - 1.0)
  v = flux[2] / flux[0]
  b = heat * flux[1] / flux[0]
  u = (b + (b * b - (4.0 * heat - 2.0) * (heat - v * v / 2.0)).sqrt()) / (2.0 * heat - 1.0)
  State { density: flux[0] / u, u, v, pressure: flux[1] - flux[0] * u }
}

// The steepest slope at which a disturbance can leave a face that has this slope.
fn State.spread(self, gamma: F64, slope: F64) -> F64 {
  sound = gamma * @pressure / @density
  excess = @u * @u - sound
  (@u * @v / excess - slope).abs() + (sound * (excess + @v * @v)).sqrt() / excess
}

// The flux at the top (0.5) or the bottom (-0.5) of a cell, with van Leer's limiter.
fn at_edge(cells: [Flux], at: Int, offset: F64) -> Flux {
  if at == 0 or at == cells.size - 1 { return cells[at] }

  var edge = cells[at]
  for part in 0..3 {
    below = cells[at][part] - cells[at - 1][part]
    above = cells[at + 1][part] - cells[at][part]
    if below * above > 0.0 { edge[part] += offset * 2.0 * below * above / (below + above) }
  }

  edge
}

// Rusanov's flux through the face under a cell.
fn flux_under(cells: [Flux], at: Int, gamma: F64, slope: F64) -> Flux {
  (lower, upper) = (at_edge(cells, at - 1, 0.5), at_edge(cells, at, -0.5))
  (below, above) = (state_of(lower, gamma), state_of(upper, gamma))
  spread = (below.spread(gamma, slope) + above.spread(gamma, slope)) / 2.0
  var flux = below.flux(-slope, 1.0)
  for part, other in above.flux(-slope, 1.0) {
    flux[part] = (flux[part] + other - spread * (upper[part] - lower[part])) / 2.0
  }

  flux
}

// Only pressure acts on a boundary. It drops if the boundary turns away from the flow beside it.
fn State.boundary_flux(self, gamma: F64, slope: F64, outward: F64) -> Flux {
  mach = @mach(gamma)
  turn = outward * (slope.atan() - (@v / @u).atan())
  pressure = @pressure * (-gamma * mach * mach / (mach * mach - 1.0).sqrt() * turn).exp()
  [0.0, -slope * pressure, pressure]
}

fn euler_step(edit cells: List<Flux>, gamma: F64, height: F64, slope: F64, run: F64) {
  var faces: List<Flux> = [state_of(cells[0], gamma).boundary_flux(gamma, 0.0, -1.0)]
  for at in 1..cell_count {
    faces.push(flux_under(cells, at, gamma, slope * F64(at) / F64(cell_count)))
  }

  faces.push(state_of(cells[cell_count - 1], gamma).boundary_flux(gamma, slope, 1.0))

  for at in 0..cell_count {
    for part in 0..3 {
      gained = (faces[at][part] - faces[at + 1][part]) * run * F64(cell_count)
      cells[at][part] = (cells[at][part] * height + gained) / (height + slope * run)
    }
  }
}

// Heun's method. Euler's alone is unstable here, and makes waves of its own in a long nozzle.
fn step(edit cells: List<Flux>, gamma: F64, height: F64, slope: F64, run: F64) {
  rise = slope * run
  var ahead = copy cells
  euler_step(edit ahead, gamma, height, slope, run)
  euler_step(edit ahead, gamma, height + rise, slope, run)
  for at in 0..cell_count {
    for part in 0..3 {
      both = cells[at][part] * height + ahead[at][part] * (height + 2.0 * rise)
      cells[at][part] = both / 2.0 / (height + rise)
    }
  }
}

fn exit_flow(wall: Line, gamma: F64) -> List<State> {
  temperature = 2.0 / (2.0 + (gamma - 1.0) * throat_mach * throat_mach)
  density = temperature.pow(1.0 / (gamma - 1.0))
  u = throat_mach * (gamma * temperature).sqrt()
  var cells = List.filled(
    cell_count,
    State { density, u, v: 0.0, pressure: density * temperature }.flux(1.0, 0.0),
  )

  for at in 1..wall.size {
    (start, end) = (wall[at - 1], wall[at])
    slope = (end.y - start.y) / (end.x - start.x)
    var left = end.x - start.x
    while left > 0.0 {
      height = end.y - slope * left
      var run = left
      for cell in cells {
        run = min(run, 0.5 * height / F64(cell_count) / state_of(cell, gamma).spread(gamma, 0.0))
      }

      step(edit cells, gamma, height, slope, run)
      left -= run
    }
  }

  cells.map(cell => state_of(cell, gamma))
}

// Where the speed is measured. The core leaves out the tenth of the exit by the wall, where the
// march's own losses gather. The direction is always measured right across.
pub type Span = whole_exit | core

pub fn march(wall: Line, mach: F64, gamma: F64, speed_in: Span = :whole_exit) -> Unevenness {
  var worst = Unevenness {}
  for at, state in exit_flow(wall, gamma) {
    if not state.mach(gamma).is_finite() { panic("the march broke down") }
    if speed_in is :whole_exit or at < cell_count * 9 / 10 {
      worst.speed = max(worst.speed, (state.mach(gamma) / mach - 1.0).abs())
    }

    worst.degrees = max(worst.degrees, (state.v / state.u).atan().abs().to_degrees())
  }

  worst
}
