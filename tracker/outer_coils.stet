// Whether the brush was there while a wide look's outer coils were read. Without these tests, a
// coil that missed it would look like a sudden tilt, and move the tip by millimeters.

part of tracker

// A slanting brush has a place where it's not heard, so an outer coil may rightly be silent, which
// is a signal up to this. If the last bell was loud there, the brush was gone for that reading.
const silence = 25.0

inline fn is_loud(outer: Sample) -> Mask { both(silence).below(outer.signal.abs()) }

// How far an outer coil's signal is from the last bell, once that's moved to the new peak.
inline fn Track.misfit(self, outer: Sample, before: Estimate) -> Pair {
  (outer.signal - before.bell.signal_at(outer.place - (@known.peak - before.peak))).abs()
}

// How far a silent coil may be from the last bell, as a fraction of its peak, and how much that
// grows with each microsecond unseen. This allows for a handle that swings at 1,800° a second.
const silent_misfit = 0.055
const misfit_growth = 25e-6

// A bell that was fitted at the wrong speed has the wrong shape, so this much more is allowed for
// each micrometer per microsecond by which its look corrected the velocity.
const misfit_per_speed = 0.015

// For a brush that's being followed, only a silent coil is in question.
inline fn Track.was_heard(self, outer: Sample, before: Estimate, glimpse: Glimpse) -> Bool {
  if is_loud(outer).holds() { return true }

  unseen = if could_be_a_swing(@known.bell) { glimpse.elapsed } else { both(wide_time) }
  allowed = silent_misfit + misfit_growth * unseen + misfit_per_speed * @correction
  is_loud(outer)
    .or_else(@misfit(outer, before).at_most(allowed * before.bell.peak_signal()))
    .holds()
}

// A swing leaves both banks with the same height and scale, where a missed reading seldom does. So
// unless they're this close, no more time is allowed for than one wide window takes.
const swing_tolerance = 0.04
const wide_time = F64(8 * board.reading_time)

inline fn could_be_a_swing(bell: Bell) -> Bool {
  bell.height.x().is_near(bell.height.y(), swing_tolerance * bell.height.y())
    and bell.scale.x().is_near(bell.scale.y(), swing_tolerance * bell.scale.y())
}

// The first look has no bell to be held to, so the second is held to it more strictly.
const first_silent_misfit = 0.03
const first_misfit = 0.07

inline fn Track.confirms_first_look(self, outer: Sample, first: Estimate) -> Bool {
  (misfit, strength) = (@misfit(outer, first), first.bell.peak_signal())
  is_loud(outer)
    .or_else(misfit.at_most(first_silent_misfit * strength))
    .also(misfit.at_most(first_misfit * strength))
    .holds()
}
