// Finds the brush, follows it, and notices when it's lost.

part proofs/band

import ./angle { degrees }
import ./bell { Bell, Sample, Weighing }
import ./board { BrushId, Coils, Microseconds, Phase, Position, Reading }
import ./pair { Mask, Pair, both, larger, pair }
import ./search
import ./window { Estimate, Glimpse, Scan, WideScan, Window, long_pause, near_paper }

// After this many microseconds unseen, the brush may have been lifted and put down again.
pub const longest_gap = 5_000

// A look takes its readings to come one straight after another. If the computer held them up, they
// count as a pause, and a wide look is taken in their place. To be within the longest gap, that has
// to begin by this long after the brush was last seen.
const latest_second_look = longest_gap - 13 * board.reading_time / 2

// Readings that were held up, and can't be taken again, still place the brush if that was for at
// most this many microseconds, and the brush moved at most this many micrometers meanwhile. Its
// speed is judged from those same readings, so the time has to be short even if it seems still.
const longest_delay = 100
const largest_blur = 100.0

// The windows are wide after this many microseconds, which is at every 16th point, and whenever the
// signal's strength has changed by more than refit_drift, which means that the brush has risen,
// sunk or tilted.
const refit_interval = 3_400
const refit_drift = 0.02

// They're also wide if the last sighting is older than this, as it is after a pause of 0.2 ms. The
// brush may have sunk since, and a bell of the wrong height slides to the wrong place.
const stale_after = 275

// And they're wide again if a wide look finds that the velocity was off by more than this, in
// micrometers per microsecond, or that the brush was sinking faster than refit_sinking_speed. Its
// bell was fitted at the wrong speed, so it has the wrong shape.
const refit_speed_change = 0.2
const refit_sinking_speed = 0.1

// A velocity that's wrong by this much still finds a brush that set off at 1.5 m/s, after a rest.
const trusted_correction = 0.15

// A brisk landing changes the height even between quick polls. So if a narrow window's strength has
// grown by a fraction in this range, its bell is lowered by that fraction over growth_per_drop.
// Less growth hardly moves the tip, and more is too sudden for a hand.
const least_growth = 0.03
const most_growth = 0.25
const growth_per_drop = 2.7

// A bell whose strength has fallen by that much is raised in the same way. But a jump can look like
// that too, so the brush has to be this near to where it was expected.
const rising_surprise = 1_000.0

// The brush is lost if its bell is this faint, which for a faint one is about 9 mm above the paper.
const faintest_peak = 400.0

// Below this, a reading's phase and brush number can't be trusted.
const faintest_reading = 100

// A slanting brush has a place where it's not heard, so an outer coil may rightly be silent, which
// is a signal up to this. If the last bell was loud there, the brush was gone for that reading.
const silence = 25.0

// How far a silent coil may be from the last bell, as a fraction of its peak, and how much that
// grows with each microsecond unseen. This allows for a handle that swings at 1,800° a second.
const silent_misfit = 0.055
const misfit_growth = 25e-6

// A bell that was fitted at the wrong speed has the wrong shape, so this much more is allowed for
// each micrometer per microsecond by which its look corrected the velocity.
const misfit_per_speed = 0.015

// A swing leaves both banks with the same height and scale, where a missed reading seldom does. So
// unless they're this close, no more time is allowed for than one wide window takes.
const swing_tolerance = 0.04
const wide_time = F64(8 * board.reading_time)

// The first look has no bell to be held to, so the second is held to it more strictly.
const first_silent_misfit = 0.03
const first_misfit = 0.07

// A first look that missed a reading can still pass for a brush that's very quick. So the first
// sighting allows for no more than this speed, in micrometers per microsecond.
const first_speed = 2.5

// A search that missed the brush for a reading can end far from it. A first look from there is too
// rough to tell a speed by, so it only counts if its peak is this near to where the search ended.
const farthest_find = 7_500.0

// The brush is lost if it's this far from where it was expected, since two coils can't place it.
const largest_surprise = 2_500.0

// A surprise corrects the velocity by its size over the time that it took, and over a damping. In
// quick polls it's mostly noise. After a pause it's mostly the hand speeding up or slowing down, so
// the velocity has by then changed by more than its average over the pause.
const quick_damping = 2.0
const pause_damping = 2.0 / 3.0

// A bell that was fitted while the brush sank is a little out of place, and part of the next
// surprise only makes up for that. So that one is taken to have needed this many microseconds more.
const settling_time = 500.0

// A bell that was lowered is placed less surely than one that was fitted.
const lowered_damping = 4.0

// The brush is lost if its peak is this far past an edge, where the coils hear only the bell's
// tail.
const farthest_peak = 3_500.0

// In degrees. A positive tilt leans the handle toward larger x or y.
pub data Tilt { x: Int, y: Int }

// The brush at one moment. The position is the point of the drawing area that's nearest to the tip.
// The clearance is how far the tip is above it or beyond the edge, in micrometers.
pub data Sighting {
  time: Microseconds,
  brush: BrushId,
  position: Position,
  clearance: Int,
  tilt: Tilt,
  phase: Phase,
}

pub type Tracker { track: Track? = none }

type Track {
  brush: BrushId,
  known: Estimate,
  window: Window,
  posture: Posture,
  is_confirmed: Bool,
  next_refit: Int,
  was_sinking: Bool = false,
  band: Band = no_band,

  // How much the last look changed the velocity.
  correction: Pair = both(0.0),

  // The bell's scale is only brought up to date, from this, when it's needed.
  weighing: Weighing? = none,
}

// While the bell's scale stays in the band after a refit, the brush is sure to pass every test of
// its strength, and so the strength needn't be worked out.
data Band { low: Pair, high: Pair }

const no_band = Band { low: both(0.0), high: both(0.0) }

// What the last wide windows said about how the brush is held. The reach is from peak to tip.
data Posture { reach: Pair, lift: F64, tilt: Tilt, strength: F64 }

// The phase that a look heard, and how long its readings were held up.
data Look { phase: Phase, delay: window.Delay }

const size = pair(F64(board.width), F64(board.height))

pub fn Tracker.new() -> Tracker { Tracker {} }

pub fn Tracker.is_following(self) -> Bool { @track is not none }

// Whether the brush is near the paper, and its height or its velocity has just changed. If it
// landed or set off between two readings, the velocity that's known may even point the wrong way.
pub fn Tracker.doubts_velocity(self) -> Bool {
  track = @track else return false
  if track.posture.lift >= near_paper { return false }

  // A narrow look only shows a change of height as a change of strength.
  track.was_sinking
    or has_drifted(track.posture.strength, track.known.bell.peak_signal())
    or not track.correction.at_most(both(trusted_correction)).holds()
}

// The brush that's being followed.
pub fn Tracker.brush(self) -> BrushId? { @track?.brush }

// Returns none if there's no brush to be found, or if it has just been lost. The call that loses a
// brush doesn't search again, so no loss goes unreported. A search that's held up may find nothing,
// unless it's patient: it then takes its two looks again, which suits a brush that's still.
pub inline fn Tracker.next(edit self, is_patient: Bool = false) -> Sighting? {
  claim Coils.listen.calls.size
    <= if (old self).is_following() { 16 } else if is_patient { 58 } else { 42 }
  claim if (old self).is_following() and Coils.listen.calls.size > 8 {
    overran(Coils.now.calls, Coils.listen.calls.size - 8)
  }

  claim @brush() == result?.brush
  claim if (old self).is_following() and result is some(seen) { (old self).brush() == seen.brush }

  // A sighting's phase was heard from its brush. No single reading can raise it or lower it alone.
  claim if result is some(seen) { is_amid(Coils.listen.calls, seen.brush, seen.phase) }

  // Its time is the clock's, at the readings of the rows.
  claim if result is some(seen) {
    Coils.now.calls.get(Coils.now.calls.size - 2)?.result is some(now)
      and now <= seen.time <= now + 125
  }

  // The clock is read once more after those, so a brush is never followed by readings that were
  // held up for over 0.1 ms. A look reads it four times, and a second one begins where the first
  // ended.
  claim if result is not none {
    after Coils.listen(_) returned _ { Coils.now called }
  }

  claim if (old self).is_following() and result is not none {
    Coils.now.calls.get(Coils.now.calls.size - 4)?.result is some(began)
      and last Coils.now() returned ended
      and ended - began <= 50 * min(Coils.listen.calls.size, 8) + 100
  }

  edit track = @track else return @acquire(is_patient)
  sighting = track.follow()
  if sighting is none { @track = none }
  sighting
}

// Whether the clock showed that a poll's first look took longer than this many readings need.
pub spec fn overran(clock: [CallOf<Coils.now>], readings: Int) -> Bool {
  clock.first()?.result is some(began)
    and clock.get(3)?.result is some(ended)
    and ended - began > 50 * readings
}

// How many of the readings are clear ones of this brush, with a phase in this range.
pub spec fn heard_from(calls: [CallOf<Coils.listen>], brush: BrushId, low: Int, high: Int) -> Int {
  calls.count(call => {
    call.result is some(reading)
      and reading.signal >= 100
      and reading.brush == brush
      and low <= reading.phase <= high
  })
}

spec fn is_amid(calls: [CallOf<Coils.listen>], brush: BrushId, phase: Phase) -> Bool {
  heard_from(calls, brush, 0, phase) >= 2 and heard_from(calls, brush, phase, 4095) >= 2
}

simd fn Tracker.acquire(edit self, is_patient: Bool) -> Sighting? {
  claim Coils.listen.calls.size <= if is_patient { 58 } else { 42 }
  claim if result is some(seen) { is_amid(Coils.listen.calls, seen.brush, seen.phase) }

  found = try search.find_brush()
  began = Coils.now()
  sighting = @confirm(found, began)
  if sighting is not none or not is_patient { return sighting }
  now = Coils.now()
  if now - began > 16 * board.reading_time { @confirm(found, now) } else { none }
}

// Nothing is reported of a brush until a second look has confirmed it, and has shown how fast it's
// moving.
simd fn Tracker.confirm(edit self, found: search.Found, began: Microseconds) -> Sighting? {
  claim Coils.listen.calls.size <= 16
  claim if result is some(seen) { is_amid(Coils.listen.calls, seen.brush, seen.phase) }

  var track = try first_look(found, began)
  old_speed = track.speed()
  now = Coils.now()
  first_delay = now - began - 8 * board.reading_time
  look = try track.last_look(now)
  if track.is_blurred(first_delay + look.delay, old_speed) { return none }
  sighting = track.sighting(look.phase, track.known.velocity.x().clamp(-first_speed, first_speed))
  @track = track
  sighting
}

inline fn first_look(found: search.Found, now: Microseconds) -> Track? {
  claim Coils.listen.calls.size <= 8

  var known = window.near(found.column, found.row, now), frame = Window()
  scan = frame.scan_wide(known, now, is_first: true)
  [first, second, _, _] = frame.fit(edit known, scan).readings
  strength = known.bell.peak_signal()
  if not is_in_reach(known).also(is_plausible(known)).also(is_audible(strength)).holds() {
    return none
  }

  astray = known.peak - pair(found.column.place(), found.row.place())
  if not astray.abs().at_most(both(farthest_find)).holds() { return none }

  // This window was placed roughly, so one of its coils may have heard almost nothing.
  brush = if first.signal > second.signal { first.brush } else { second.brush }
  Track {
    brush,
    known,
    window: frame,
    posture: posture_of(known, strength),
    is_confirmed: false,
    next_refit: now,
  }
}

inline fn Track.follow(edit self) -> Sighting? {
  claim Coils.listen.calls.size <= 16

  now = Coils.now()
  is_wide = now >= @next_refit or now - @known.y_time > stale_after
  old_speed = @speed()
  look = try if is_wide { @look_wide(now) } else { @look(now) }
  if @is_blurred(look.delay, old_speed) { return none }
  @sighting(look.phase, @known.velocity.x())
}

inline fn Track.look(edit self, now: Microseconds) -> Look? {
  claim if result is some(look) { is_amid(Coils.listen.calls, @brush, look.phase) }

  scan = @window.scan(@known, now)
  if @should_look_again(scan) { return @last_look(scan.ended) }
  Look { phase: try @slide(scan), delay: scan.delay }
}

simd fn Track.look_wide(edit self, now: Microseconds) -> Look? {
  claim if result is some(look) { is_amid(Coils.listen.calls, @brush, look.phase) }

  scan = @window.scan_wide(@known, now, lift: @posture.lift)
  if @should_look_again(scan.inner) { return @last_look(scan.inner.ended) }
  Look { phase: try @refit(scan), delay: scan.inner.delay }
}

// A wide look that isn't taken again, even if it's held up.
simd fn Track.last_look(edit self, now: Microseconds) -> Look? {
  claim if result is some(look) { is_amid(Coils.listen.calls, @brush, look.phase) }

  scan = @window.scan_wide(@known, now, lift: @posture.lift)
  Look { phase: try @refit(scan), delay: scan.inner.delay }
}

inline fn Track.should_look_again(self, scan: Scan) -> Bool {
  scan.delay > 0 and scan.ended - @known.y_time <= latest_second_look
}

// Whether the readings that were used took too long, at the brush's speed before or after.
inline fn Track.is_blurred(self, delay: Int, old_speed: F64) -> Bool {
  if delay <= 0 { return false }
  delay > longest_delay or F64(delay) * larger(old_speed, @speed()) > largest_blur
}

// How fast the brush is moving along either axis.
inline fn Track.speed(self) -> F64 {
  sideways = @known.velocity.abs()
  larger(sideways.x(), sideways.y())
}

inline fn Track.refit(edit self, scan: WideScan) -> Phase? {
  var old_strength = @strength(), before = @known
  (glimpse, [far, near]) = (@window.fit(edit @known, scan), scan.outer)
  strength = @known.bell.peak_signal()
  phase = try @phase_in(glimpse)
  posture = posture_of(@known, strength)

  // A landing brush's signal can rightly double in a pause. So the new bell is held to what the
  // last one would be at this height.
  drop = @posture.lift - larger(posture.lift, 0.0)
  if glimpse.y_elapsed > long_pause and drop > 0.0 {
    before = before.lowered(both(drop))
    old_strength = before.bell.peak_signal()
  }

  if not (@was_heard(far, before, glimpse) and @was_heard(near, before, glimpse)) { return none }
  if not is_plausible(@known).holds() { return none }
  settling = if @was_sinking { settling_time / glimpse.elapsed.y() } else { 0.0 }
  damping = if @is_confirmed { damping_for(glimpse) + settling } else { 1.0 }
  if not @accept(glimpse, old_strength, strength, damping) { return none }
  @posture = posture
  @band = band_around(@known.bell.scale, strength)
  @was_sinking = drop > refit_sinking_speed * glimpse.elapsed.y()
  had_right_speed = @correction.at_most(both(refit_speed_change)).holds() and not @was_sinking
  @next_refit = scan.inner.began + if had_right_speed { refit_interval } else { 0 }
  phase
}

// Whether an outer coil is near enough to the last bell, moved to the new peak. Without this test,
// one that missed the brush would look like a sudden tilt, and move the tip by millimeters.
inline fn Track.was_heard(self, outer: Sample, before: Estimate, glimpse: Glimpse) -> Bool {
  is_loud = both(silence).below(outer.signal.abs())
  if @is_confirmed and is_loud.holds() { return true }

  old_strength = before.bell.peak_signal()
  expected = before.bell.signal_at(outer.place - (@known.peak - before.peak))
  misfit = (outer.signal - expected).abs()
  if @is_confirmed {
    unseen = if could_be_a_swing(@known.bell) { glimpse.elapsed } else { both(wide_time) }
    allowed = silent_misfit + misfit_growth * unseen + misfit_per_speed * @correction
    return is_loud.or_else(misfit.at_most(allowed * old_strength)).holds()
  }

  is_loud.or_else(misfit.at_most(first_silent_misfit * old_strength))
    .also(misfit.at_most(first_misfit * old_strength))
    .holds()
}

inline fn could_be_a_swing(bell: Bell) -> Bool {
  bell.height.x().is_near(bell.height.y(), swing_tolerance * bell.height.y())
    and bell.scale.x().is_near(bell.scale.y(), swing_tolerance * bell.scale.y())
}

inline fn Track.slide(edit self, scan: Scan) -> Phase? {
  (glimpse, weighing) = @window.slide(edit @known, scan)
  phase = try @phase_in(glimpse)
  is_steady = @known.bell.weighs_between(weighing, @band.low, @band.high)
  if is_on_course(glimpse, @known).also(is_steady).holds() {
    @weighing = weighing
    @correct_velocity(glimpse, damping_for(glimpse))
    return phase
  }

  @band = no_band
  old_strength = @strength()
  @known.bell.rescale(weighing)
  strength = @known.bell.peak_signal()
  if has_drifted(@posture.strength, strength) {
    @next_refit = scan.began
    growth = (strength.x() + strength.y()) / @posture.strength - 1.0
    if least_growth < growth < most_growth or has_risen(glimpse, growth) {
      return if @accept_lower(glimpse, old_strength, growth) { phase } else { none }
    }
  }

  if @accept(glimpse, old_strength, strength, damping_for(glimpse)) { phase } else { none }
}

inline fn has_risen(glimpse: Glimpse, growth: F64) -> Bool {
  least_growth < -growth < most_growth
    and glimpse.surprise.abs().at_most(both(rising_surprise)).holds()
}

// Like `accept`, for a brush that has sunk since its bell was fitted, or risen if the growth is
// negative.
inline fn Track.accept_lower(edit self, glimpse: Glimpse, old_strength: Pair, growth: F64) -> Bool {
  lower = @window.slide_lower(edit @known, glimpse, @known.bell.height * (growth / growth_per_drop))
  is_plausible(@known).holds()
    and @accept(lower, old_strength, @known.bell.peak_signal(), lowered_damping)
}

// The signal at the bell's peak.
inline fn Track.strength(edit self) -> Pair {
  if @weighing.take() is some(weighing) { @known.bell.rescale(weighing) }
  @known.bell.peak_signal()
}

// The band is a little narrower than refit_drift, which leaves ample room for rounding.
inline fn band_around(scale: Pair, strength: Pair) -> Band {
  (low, high) = (1.0 - refit_drift + 1e-6, 1.0 + refit_drift - 1e-6)
  is_usual = is_audible(strength * (1.0 - refit_drift)).also(strength.below(both(1e6)))
  if is_usual.holds() { Band { low: scale * low, high: scale * high } } else { no_band }
}

// Returns none unless the readings are all of this brush, and came soon enough after the last.
inline fn Track.phase_in(self, glimpse: Glimpse) -> Phase? {
  [a, b, c, d] = glimpse.readings
  if not (@gave(a) and @gave(b) and @gave(c) and @gave(d)) { return none }
  if not (0 < glimpse.x_elapsed <= longest_gap and 0 < glimpse.y_elapsed <= longest_gap) {
    return none
  }

  middle_phase(a.phase, b.phase, c.phase, d.phase)
}

inline fn Track.gave(self, reading: Reading) -> Bool {
  reading.signal >= faintest_reading and reading.brush == @brush
}

// Returns false if no brush could have got to the new estimate. Otherwise it corrects the velocity.
inline fn Track.accept(
  edit self,
  glimpse: Glimpse,
  old_strength: Pair,
  strength: Pair,
  damping: F64,
) -> Bool {
  if not is_on_course(glimpse, @known).also(is_same_signal(old_strength, strength)).holds() {
    return false
  }

  if not (@is_confirmed or banks_agree(@known)) { return false }
  @correct_velocity(glimpse, damping)
  @is_confirmed = true
  true
}

inline fn Track.correct_velocity(edit self, glimpse: Glimpse, damping: F64) {
  before = @known.velocity
  @known.velocity += glimpse.surprise / (damping * glimpse.elapsed)
  @correction = (@known.velocity - before).abs()
}

inline fn damping_for(glimpse: Glimpse) -> F64 {
  if glimpse.y_elapsed > long_pause { pause_damping } else { quick_damping }
}

inline fn is_on_course(glimpse: Glimpse, known: Estimate) -> Mask {
  is_in_reach(known).also(glimpse.surprise.abs().at_most(both(largest_surprise)))
}

// Like the other tests of an estimate, this also refuses a NaN.
inline fn is_in_reach(known: Estimate) -> Mask {
  both(-farthest_peak).below(known.peak).also(known.peak.below(size + both(farthest_peak)))
}

inline fn is_audible(strength: Pair) -> Mask { both(faintest_peak).at_most(strength) }

inline fn is_same_signal(old_strength: Pair, strength: Pair) -> Mask {
  is_audible(strength)
    .also((0.5 * old_strength).below(strength))
    .also(strength.below(2.0 * old_strength))
}

inline fn has_drifted(at_refit: F64, strength: Pair) -> Bool {
  not (strength.x() + strength.y()).is_near(at_refit, refit_drift * at_refit)
}

// Whether a brush could make a bell of this shape, which only a wide window changes.
inline fn is_plausible(known: Estimate) -> Mask {
  both(F64(board.coil_depth))
    .below(known.bell.height)
    .also(known.bell.height.below(both(25_000.0)))
    .also(known.bell.slope.abs().below(both(3.0)))
}

// Both banks hear the same resonator, so their bells have the same scale. A search that hears only
// the tail of a brush beyond the edge can take it for a fainter one on the paper, and this shows
// it. It isn't asked of a brush that's being followed, since a jolt at the edge would break the
// stroke.
inline fn banks_agree(known: Estimate) -> Bool {
  known.bell.scale.x().is_near(known.bell.scale.y(), 0.15 * known.bell.scale.y())
}

// The tilt correction. The resonator is up the shaft from the tip, and the peak is between the two.
inline fn posture_of(known: Estimate, strength: Pair) -> Posture {
  Bell { center, height, slope, .. } = known.bell
  rise = F64(board.tip_to_resonator) / (1.0 + slope.x() * slope.x() + slope.y() * slope.y()).sqrt()
  Posture {
    reach: center - rise * slope - known.peak,
    lift: 0.5 * (height.x() + height.y()) - rise - F64(board.coil_depth),
    tilt: Tilt { x: degrees(slope.x()), y: degrees(slope.y()) },
    strength: strength.x() + strength.y(),
  }
}

inline fn Track.sighting(self, phase: Phase, x_velocity: F64) -> Sighting {
  // The columns were read first, so x is brought forward to the time of the rows.
  lag = pair(x_velocity * F64(@known.y_time - @known.x_time), 0.0)
  tip = @known.peak + lag + @posture.reach
  overhang = (-tip).larger(tip - size)
  nearest = tip + 0.5
  Sighting {
    time: @known.y_time,
    brush: @brush,
    position: Position {
      x: nearest.x().to_int_clamped(0, board.width),
      y: nearest.y().to_int_clamped(0, board.height),
    },
    clearance: larger(@posture.lift, larger(overhang.x(), overhang.y())).to_int_clamped(0),
    tilt: @posture.tilt,
    phase,
  }
}

// The median of four, so that one bad reading can't put ink on the paper.
fn middle_phase(a: Phase, b: Phase, c: Phase, d: Phase) -> Phase {
  claim [a, b, c, d].count(phase => phase <= result) >= 2
  claim [a, b, c, d].count(phase => phase >= result) >= 2

  (max(min(a, b), min(c, d)) + min(max(a, b), max(c, d))) / 2
}
