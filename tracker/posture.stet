// From a bell to the tip: how the brush is held, and so where it touches the paper.

part of tracker

// What the last wide windows said about how the brush is held. The reach is from peak to tip.
data Posture { reach: Pair, lift: F64, tilt: Tilt, strength: F64 }

// The tilt correction. The resonator is up the shaft from the tip, and the peak is between the two.
inline fn posture_of(known: Estimate, strength: Pair) -> Posture {
  Bell { center, height, slope, .. } = known.bell
  rise = F64(board.tip_to_resonator) / (1.0 + slope.x() * slope.x() + slope.y() * slope.y()).sqrt()
  Posture {
    reach: center - rise * slope - known.peak,
    lift: 0.5 * (height.x() + height.y()) - rise - F64(board.coil_depth),
    tilt: Tilt { x: degrees(slope.x()), y: degrees(slope.y()) },
    strength: strength.x() + strength.y(),
  }
}

inline fn Track.sighting(self, phase: Phase, x_velocity: F64) -> Sighting {
  // The columns were read first, so x is brought forward to the time of the rows.
  lag = pair(x_velocity * F64(@known.y_time - @known.x_time), 0.0)
  tip = @known.peak + lag + @posture.reach
  overhang = (-tip).larger(tip - size)
  nearest = tip + 0.5
  Sighting {
    time: @known.y_time,
    brush: @brush,
    position: Position {
      x: nearest.x().to_int_clamped(0, board.width),
      y: nearest.y().to_int_clamped(0, board.height),
    },
    clearance: larger(@posture.lift, larger(overhang.x(), overhang.y())).to_int_clamped(0),
    tilt: @posture.tilt,
    phase,
  }
}
