// The brush's velocity, in micrometers per microsecond, and how far it can be trusted.

part of tracker

// How fast the brush is moving along either axis.
inline fn Track.speed(self) -> F64 {
  sideways = @known.velocity.abs()
  larger(sideways.x(), sideways.y())
}

// A surprise corrects the velocity by its size over the time that it took, and over a damping. In
// quick polls it's mostly noise. After a pause it's mostly the hand speeding up or slowing down, so
// the velocity has by then changed by more than its average over the pause.
const quick_damping = 2.0
const pause_damping = 2.0 / 3.0

inline fn damping_for(glimpse: Glimpse) -> F64 {
  if glimpse.y_elapsed > long_pause { pause_damping } else { quick_damping }
}

inline fn Track.correct_velocity(edit self, glimpse: Glimpse, damping: F64) {
  before = @known.velocity
  @known.velocity += glimpse.surprise / (damping * glimpse.elapsed)
  @correction = (@known.velocity - before).abs()
}

// A velocity that's wrong by this much still finds a brush that set off at 1.5 m/s, after a rest.
const trusted_correction = 0.15

// Whether the brush is near the paper, and its height or its velocity has just changed. If it
// landed or set off between two readings, the velocity that's known may even point the wrong way.
pub fn Tracker.doubts_velocity(self) -> Bool {
  track = @track else return false
  if track.posture.lift >= near_paper { return false }

  // A narrow look only shows a change of height as a change of strength. The scale needn't be
  // brought up to date for this. It only lags while it's in the band, and then neither the old
  // scale nor the new one has drifted (proofs/band.stet).
  track.was_sinking
    or has_drifted(track.posture.strength, track.known.bell.peak_signal())
    or not track.correction.at_most(both(trusted_correction)).holds()
}
