// A stand-in for a continuous rope, which takes nothing from the package, not even its grid. It has
// many more points than a chain, and its swing is measured between them too.

import math { tau }

pub const gravity = 9.80665

// `speed` is a wave's, at the rope's lower end.
pub data Case {
  bottom: F64,
  top: F64,
  speed: F64,
  damping: F64,
  shape: F64,
  period: F64,
  duration: Size,

  // The farthest that its upper end may move, in a sway that it's tried in.
  strongest: F64,
}

fn Case.speed_at(self, height: F64) -> F64 {
  (@speed * @speed + gravity * (height - @bottom)).sqrt()
}

// The tower's top is at the rope's upper end, unless that's higher than a study allows.
pub fn Case.tower_height(self) -> F64 { min(@top, 2000.0) }

pub fn Case.lean_at(self, height: F64) -> F64 { (max(height, 0.0) / @tower_height()).pow(@shape) }

// A place that's `along` of the way up a segment.
data Probe { segment: Size, along: F64, lean: F64 }

// The widest swing by the end of each second, when the top of the tower sways by a metre.
pub fn Case.peaks(self) -> List<F64> {
  travel_time = 2.0 * (@top - @bottom) / (@speed + @speed_at(@top))
  least_segments = max(128.0, 4.0 * @speed_at(@top) / @speed)
  rate = max(least_segments / travel_time, max(400.0 / @period, 50.0)).ceil()
  segments = whole(0.995 * travel_time * rate)
  heights = List.filled_by(segments + 1, at => {
    time = travel_time * F64(at) / F64(segments)
    @bottom + time * (@speed + gravity / 4.0 * time)
  })

  // These are exact for a segment whose tension grows along it.
  stiffness = List.filled_by(segments, at => {
    gravity / 2.0 / (@speed_at(heights[at + 1]) / @speed_at(heights[at])).ln()
  })

  var below = List.filled(segments + 1, 0.0), above = copy below
  for at in 1..segments {
    mass = (heights[at + 1] - heights[at - 1]) / 2.0 * rate * rate
    below[at] = stiffness[at - 1] / mass
    above[at] = stiffness[at] / mass
  }

  leans = heights.map(height => @lean_at(height))
  probes = @probes(heights)
  turn = tau / @period / rate
  drag = @damping * turn

  // Positions are from upright, and the rope starts out moving with its shaft.
  var now = List.filled(segments + 1, 0.0), other = leans.map(lean => lean * (-turn).sin())
  var peaks = List<F64>(), peak = 0.0, step = 0.0
  for _ in 0..@duration {
    for _ in 0..whole(rate) {
      sway = (turn * (step + 1.0)).sin()
      travel = sway - (turn * (step - 1.0)).sin()
      for at in 1..segments {
        force = above[at] * (now[at + 1] - now[at]) + below[at] * (now[at - 1] - now[at])
        undamped = 2.0 * now[at] - other[at] + force
        other[at] = (undamped + drag * (other[at] + leans[at] * travel)) * (1.0 / (1.0 + drag))
        swing = (other[at] - leans[at] * sway).abs()
        if swing > peak { peak = swing }
      }

      other[0] = leans[0] * sway
      other[segments] = leans[segments] * sway
      swap(edit now, edit other)
      step += 1.0
      for probe in probes {
        (lower, upper) = (now[probe.segment], now[probe.segment + 1])
        peak = max(peak, (lower + probe.along * (upper - lower) - probe.lean * sway).abs())
      }
    }

    peaks.push(peak)
  }

  peaks
}

// The shaft may bend within a segment at the ground, so it's probed there and ever closer above it.
fn Case.probes(self, heights: [F64]) -> List<Probe> {
  base = max(@bottom, 0.0)
  List.filled_by(32, nth => {
    height = if nth == 0 { base } else { base + 0.03 * (@top - base) * 0.7.powi(nth) }
    segment = heights.partition_point(point => point <= height) - 1
    along = (height - heights[segment]) / (heights[segment + 1] - heights[segment])
    Probe { segment, along, lean: @lean_at(height) }
  })
}

pub fn whole(number: F64) -> Size { number.to_int(0, 1 << 40) else panic("a modest count") }
