// Finds the brush, follows it, and notices when it's lost.
//
// Each poll takes a look at a few coils, as window.stet tells. A narrow look slides the last bell
// to a new place, and a wide one refits it, which also gives the brush's height and tilt. The
// bell's strength is its signal at the peak. Lengths are in micrometers, and times in microseconds.

part tracker/finding, tracker/following, tracker/refit, tracker/outer_coils, tracker/slide
part tracker/velocity, tracker/plausible, tracker/posture, proofs/band

import ./angle { degrees }
import ./bell { Bell, Sample, Weighing }
import ./board { BrushId, Coils, Microseconds, Phase, Position, Reading }
import ./pair { Mask, Pair, both, larger, pair }
import ./search
import ./window { Estimate, Glimpse, Scan, WideScan, Window, long_pause, near_paper }

// After this many microseconds unseen, the brush may have been lifted and put down again.
pub const longest_gap = 5_000

// In degrees. A positive tilt leans the handle toward larger x or y.
pub data Tilt { x: Int, y: Int }

// The brush at one moment. The position is the point of the drawing area that's nearest to the tip.
// The clearance is how far the tip is above it or beyond the edge, in micrometers.
pub data Sighting {
  time: Microseconds,
  brush: BrushId,
  position: Position,
  clearance: Int,
  tilt: Tilt,
  phase: Phase,
}

pub type Tracker { track: Track? = none }

type Track {
  brush: BrushId,
  known: Estimate,
  window: Window,
  posture: Posture,

  // This is only false between the first look and the second, which are in one poll.
  is_confirmed: Bool,
  next_refit: Int,
  was_sinking: Bool = false,
  band: Band = no_band,

  // How much the last look changed the velocity.
  correction: Pair = both(0.0),

  // The bell's scale is only brought up to date, from this, when `update_scale` is called.
  weighing: Weighing? = none,
}

const size = pair(F64(board.width), F64(board.height))

pub fn Tracker.new() -> Tracker { Tracker {} }

pub fn Tracker.is_following(self) -> Bool { @track is not none }

// The brush that's being followed.
pub fn Tracker.brush(self) -> BrushId? { @track?.brush }

// Returns none if there's no brush to be found, or if it has just been lost. The call that loses a
// brush doesn't search again, so no loss goes unreported. A search that's held up may find nothing,
// unless it's patient: it then takes its two looks again, which suits a brush that's still.
pub inline fn Tracker.next(edit self, is_patient: Bool = false) -> Sighting? {
  claim Coils.listen.calls.size
    <= if (old self).is_following() { 16 } else if is_patient { 58 } else { 42 }
  claim if (old self).is_following() and Coils.listen.calls.size > 8 {
    overran(Coils.now.calls, Coils.listen.calls.size - 8)
  }

  claim @brush() == result?.brush
  claim if (old self).is_following() and result is some(seen) { (old self).brush() == seen.brush }

  // A sighting's phase was heard from its brush. No single reading can raise it or lower it alone.
  claim if result is some(seen) { is_amid(Coils.listen.calls, seen.brush, seen.phase) }

  // Its time is the clock's, at the readings of the rows.
  claim if result is some(seen) {
    Coils.now.calls.get(Coils.now.calls.size - 2)?.result is some(now)
      and now <= seen.time <= now + 125
  }

  // The clock is read once more after those, so a brush is never followed by readings that were
  // held up for over 0.1 ms. A look reads it four times, and a second one begins where the first
  // ended.
  claim if result is not none {
    after Coils.listen(_) returned _ { Coils.now called }
  }

  claim if (old self).is_following() and result is not none {
    Coils.now.calls.get(Coils.now.calls.size - 4)?.result is some(began)
      and last Coils.now() returned ended
      and ended - began <= 50 * min(Coils.listen.calls.size, 8) + 100
  }

  edit track = @track else return @acquire(is_patient)
  sighting = track.follow()
  if sighting is none { @track = none }
  sighting
}

// Whether the clock showed that a poll's first look took longer than this many readings need.
pub spec fn overran(clock: [CallOf<Coils.now>], readings: Int) -> Bool {
  clock.first()?.result is some(began)
    and clock.get(3)?.result is some(ended)
    and ended - began > 50 * readings
}

// How many of the readings are clear ones of this brush, with a phase in this range.
pub spec fn heard_from(calls: [CallOf<Coils.listen>], brush: BrushId, low: Int, high: Int) -> Int {
  calls.count(call => {
    call.result is some(reading)
      and reading.signal >= 100
      and reading.brush == brush
      and low <= reading.phase <= high
  })
}

spec fn is_amid(calls: [CallOf<Coils.listen>], brush: BrushId, phase: Phase) -> Bool {
  heard_from(calls, brush, 0, phase) >= 2 and heard_from(calls, brush, phase, 4095) >= 2
}
