// Follows the waves that a wall sends into the flow. It has no grid, so it shows bands of uneven
// flow that are too narrow for the cells of euler_model.tests. It shares nothing with the design,
// and ignores the losses in a shock, so it only suits a wall whose shocks are weak.
//
// A wave is followed down from the wall and on through the axis. Below the axis it stands for its
// own reflection, so the waves that are rising at y are the ones that are falling at -y.
import math { pi }
import ./evenness { Unevenness }
import ./geometry { Line }

// `turn` is the Prandtl-Meyer angle plus the flow's direction, which a falling wave carries along.
data Wave { y: F64, turn: F64 }

// Waves only run downstream in supersonic flow, so it's held just above the speed of sound.
const least_turn = 1e-5

// A corner that turns outward sends a fan, whose waves are no further apart than this.
const fan_step = 0.002

// Mach angles, at even steps in the cube root of the Prandtl-Meyer angle, up to half a circle.
type MachAngles { angles: List<F64> }

const table_steps = 4000

fn MachAngles.new(gamma: F64) -> MachAngles {
  stretch = ((gamma + 1.0) / (gamma - 1.0)).sqrt()
  angles = List.filled_by(table_steps + 1, at => {
    turn = pi * (F64(at) / F64(table_steps)).powi(3)
    var angle = 0.0
    for halvings in 2..50 {
      wider = angle + pi * 0.5.powi(halvings)
      if stretch * (1.0 / wider.tan() / stretch).atan() + wider - pi / 2.0 > turn { angle = wider }
    }

    angle
  })

  MachAngles { angles }
}

fn MachAngles.at(self, prandtl_meyer: F64) -> F64 {
  place = (max(prandtl_meyer, least_turn) / pi).cbrt() * F64(table_steps)
  at = place.floor().to_int(0, table_steps - 1) else panic("the tracking broke down")
  @angles[at] + (place - F64(at)) * (@angles[at + 1] - @angles[at])
}

// The turn at y, which is between the wave at `below` and the next unless it's outside them all.
fn turn_between(waves: [Wave], below: Int, y: F64) -> F64 {
  if below == waves.size - 1 or y <= waves[below].y { return waves[below].turn }

  (low, high) = (waves[below], waves[below + 1])
  low.turn + (high.turn - low.turn) * (y - low.y) / (high.y - low.y)
}

// The turn of the rising wave that each falling one meets. Waves are listed from the bottom up.
fn turns_met(waves: [Wave]) -> List<F64> {
  var below = waves.size - 1
  waves.map(wave => {
    while below > 0 and waves[below].y > -wave.y { below -= 1 }
    turn_between(waves, below, -wave.y)
  })
}

fn slopes_of(waves: [Wave], gas: MachAngles) -> List<F64> {
  met = turns_met(waves)
  List.filled_by(waves.size, at => {
    ((waves[at].turn - met[at]) / 2.0 - gas.at((waves[at].turn + met[at]) / 2.0)).tan()
  })
}

// Waves that catch each other up go on together as a shock, which keeps just its two sides.
fn moved(waves: [Wave], slopes: [F64], run: F64) -> List<Wave> {
  var ahead = List<Wave>()
  for at, wave in waves {
    var y = wave.y + slopes[at] * run
    if ahead.last() is some(last) and last.y >= y {
      y = (y + last.y) / 2.0
      while ahead.size > 1 and ahead[ahead.size - 2].y >= y { _ = ahead.pop() }
      ahead[ahead.size - 1].y = y
    }

    ahead.push(Wave { y, turn: wave.turn })
  }

  ahead
}

// The wall reflects the wave that reaches it, so that the flow there follows its slope.
fn reflect(edit waves: List<Wave>, height: F64, slope: F64) {
  waves.remove_range(0, max(waves.partition_point(wave => wave.y <= -height) - 1, 0))
  turn = turn_between(waves, 0, -height) + 2.0 * slope.atan()
  last = waves[waves.size - 1]
  count = ((turn - last.turn) / fan_step).ceil().to_int_clamped(1, 10_000)
  for sent in 1..=count {
    waves.push(Wave {
      y: max(height, last.y) * (1.0 + 1e-12 * F64(sent)),
      turn: last.turn + (turn - last.turn) * F64(sent) / F64(count),
    })
  }
}

// The wall sends at least `waves_across` waves while one of them crosses to the axis. The corners
// of a straight cut read too high with fewer than the default, but a smooth cut needs only 300.
pub fn follow_waves(wall: Line, mach: F64, gamma: F64, waves_across: Int = 1200) -> Unevenness {
  gas = MachAngles(gamma)
  var waves: List<Wave> = [
    Wave { y: -wall[0].y, turn: least_turn },
    Wave { y: wall[0].y, turn: least_turn },
  ]
  for at in 1..wall.size {
    (start, end) = (wall[at - 1], wall[at])
    slope = (end.y - start.y) / (end.x - start.x)
    var left = end.x - start.x
    while left > 0.0 {
      height = end.y - slope * left
      reflect(edit waves, height, slope)
      slopes = slopes_of(waves, gas)
      run = min(left, height / F64(waves_across) / (slope - slopes[slopes.size - 1]))
      halfway = List.filled_by(waves.size, index => {
        Wave { ..waves[index], y: waves[index].y + slopes[index] * run / 2.0 }
      })

      waves = moved(waves, slopes_of(halfway, gas), run)
      left -= run
    }

    reflect(edit waves, end.y, slope)
  }

  var worst = Unevenness {}
  for at, met in turns_met(waves) {
    if at == 0 { continue }  // It has passed the wall.

    turn = waves[at].turn
    worst.speed = max(worst.speed, (1.0 / gas.at((turn + met) / 2.0).sin() / mach - 1.0).abs())
    worst.degrees = max(worst.degrees, ((turn - met) / 2.0).abs().to_degrees())
  }

  worst
}
