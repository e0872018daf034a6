// Makes sense of a wide look, which fits a whole new bell.

part of tracker

// Returns the phase that was heard, or none if the brush is lost.
inline fn Track.refit(edit self, scan: WideScan) -> Phase? {
  @update_scale()
  before = @known
  glimpse = @window.fit(edit @known, scan)
  phase = try @phase_in(glimpse)
  strength = @known.bell.peak_signal()
  posture = posture_of(@known, strength)
  drop = @posture.lift - larger(posture.lift, 0.0)
  if not @is_good_fit(scan, glimpse, allow_for_sinking(before, glimpse, drop)) { return none }

  @correct_velocity(glimpse, @refit_damping(glimpse))
  @is_confirmed = true
  @posture = posture
  @band = band_around(@known.bell.scale, strength)
  @plan_next_refit(scan.inner.began, glimpse, drop)
  phase
}

// A landing brush's signal can rightly double in a pause. So the new bell is held to what the last
// one would be at this height.
inline fn allow_for_sinking(before: Estimate, glimpse: Glimpse, drop: F64) -> Estimate {
  if glimpse.y_elapsed > long_pause and drop > 0.0 { before.lowered(both(drop)) } else { before }
}

// Whether the new bell is of the same brush as the one before, and was heard at every reading.
inline fn Track.is_good_fit(self, scan: WideScan, glimpse: Glimpse, before: Estimate) -> Bool {
  [far, near] = scan.outer
  agrees = if @is_confirmed {
    @was_heard(far, before, glimpse) and @was_heard(near, before, glimpse)
  } else {
    @confirms_first_look(far, before) and @confirms_first_look(near, before) and banks_agree(@known)
  }

  agrees and is_plausible(@known).holds() and carries_on(glimpse, @known, before.bell.peak_signal())
}

// A bell that was fitted while the brush sank is a little out of place, and part of the next
// surprise only makes up for that. So that one is taken to have needed this many microseconds more.
const settling_time = 500.0

inline fn Track.refit_damping(self, glimpse: Glimpse) -> F64 {
  // Until the second look, nothing is known of the velocity, so the whole surprise is taken for it.
  if not @is_confirmed { return 1.0 }
  damping_for(glimpse) + if @was_sinking { settling_time / glimpse.elapsed.y() } else { 0.0 }
}

// A look is wide after this many microseconds, which is at every 16th point.
const refit_interval = 3_400

// The very next look is wide if this one found that the velocity was off by more than this, or that
// the brush was sinking faster than refit_sinking_speed. Its bell was fitted at the wrong speed, so
// it has the wrong shape.
const refit_speed_change = 0.2
const refit_sinking_speed = 0.1

inline fn Track.plan_next_refit(edit self, began: Microseconds, glimpse: Glimpse, drop: F64) {
  @was_sinking = drop > refit_sinking_speed * glimpse.elapsed.y()
  had_right_speed = @correction.at_most(both(refit_speed_change)).holds() and not @was_sinking
  @next_refit = began + if had_right_speed { refit_interval } else { 0 }
}
