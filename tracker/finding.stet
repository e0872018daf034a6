// Finds a brush: a search, a first look, and a second look that confirms it.

part of tracker

simd fn Tracker.acquire(edit self, is_patient: Bool) -> Sighting? {
  claim Coils.listen.calls.size <= if is_patient { 58 } else { 42 }
  claim if result is some(seen) { is_amid(Coils.listen.calls, seen.brush, seen.phase) }

  found = try search.find_brush()
  began = Coils.now()
  sighting = @confirm(found, began)
  if sighting is not none or not is_patient { return sighting }
  now = Coils.now()
  if now - began > 16 * board.reading_time { @confirm(found, now) } else { none }
}

// A first look that missed a reading can still pass for a brush that's very quick. So the first
// sighting allows for no more than this speed, in micrometers per microsecond.
const first_speed = 2.5

// Nothing is reported of a brush until a second look has confirmed it, and has shown how fast it's
// moving.
simd fn Tracker.confirm(edit self, found: search.Found, began: Microseconds) -> Sighting? {
  claim Coils.listen.calls.size <= 16
  claim if result is some(seen) { is_amid(Coils.listen.calls, seen.brush, seen.phase) }

  var track = try first_look(found, began)
  old_speed = track.speed()
  now = Coils.now()
  first_delay = now - began - 8 * board.reading_time
  look = try track.last_look(now)
  if track.is_blurred(first_delay + look.delay, old_speed) { return none }
  sighting = track.sighting(look.phase, track.known.velocity.x().clamp(-first_speed, first_speed))
  @track = track
  sighting
}

// A search that missed the brush for a reading can end far from it. A first look from there is too
// rough to tell a speed by, so it only counts if its peak is this near to where the search ended.
const farthest_find = 7_500.0

inline fn first_look(found: search.Found, now: Microseconds) -> Track? {
  claim Coils.listen.calls.size <= 8

  var known = Estimate.near(found.column, found.row, now), window = Window()
  scan = window.scan_wide(known, now, :first_fit)
  [first, second, _, _] = window.fit(edit known, scan).readings
  strength = known.bell.peak_signal()
  if not is_in_reach(known).also(is_plausible(known)).also(is_audible(strength)).holds() {
    return none
  }

  astray = known.peak - pair(found.column.place(), found.row.place())
  if not astray.abs().at_most(both(farthest_find)).holds() { return none }

  // This window was placed roughly, so one of its coils may have heard almost nothing.
  brush = if first.signal > second.signal { first.brush } else { second.brush }
  Track {
    brush,
    known,
    window,
    posture: posture_of(known, strength),
    is_confirmed: false,
    next_refit: now,
  }
}
