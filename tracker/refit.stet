// Makes sense of a wide look, which fits a whole new bell.

part of tracker

// A look is wide after this many microseconds, which is at every 16th point.
const refit_interval = 3_400

// The next is wide too if a wide look finds that the velocity was off by more than this, in
// micrometers per microsecond, or that the brush was sinking faster than refit_sinking_speed. Its
// bell was fitted at the wrong speed, so it has the wrong shape.
const refit_speed_change = 0.2
const refit_sinking_speed = 0.1

// A bell that was fitted while the brush sank is a little out of place, and part of the next
// surprise only makes up for that. So that one is taken to have needed this many microseconds more.
const settling_time = 500.0

inline fn Track.refit(edit self, scan: WideScan) -> Phase? {
  var old_strength = @strength(), before = @known
  (glimpse, [far, near]) = (@window.fit(edit @known, scan), scan.outer)
  strength = @known.bell.peak_signal()
  phase = try @phase_in(glimpse)
  posture = posture_of(@known, strength)

  // A landing brush's signal can rightly double in a pause. So the new bell is held to what the
  // last one would be at this height.
  drop = @posture.lift - larger(posture.lift, 0.0)
  if glimpse.y_elapsed > long_pause and drop > 0.0 {
    before = before.lowered(both(drop))
    old_strength = before.bell.peak_signal()
  }

  if not (@was_heard(far, before, glimpse) and @was_heard(near, before, glimpse)) { return none }
  if not is_plausible(@known).holds() { return none }
  settling = if @was_sinking { settling_time / glimpse.elapsed.y() } else { 0.0 }
  damping = if @is_confirmed { damping_for(glimpse) + settling } else { 1.0 }
  if not @accept(glimpse, old_strength, strength, damping) { return none }
  @posture = posture
  @band = band_around(@known.bell.scale, strength)
  @was_sinking = drop > refit_sinking_speed * glimpse.elapsed.y()
  had_right_speed = @correction.at_most(both(refit_speed_change)).holds() and not @was_sinking
  @next_refit = scan.inner.began + if had_right_speed { refit_interval } else { 0 }
  phase
}
