// tracker.stet without its tuning. The tests hold the tuned code to its answers.

import /board { Bank, BrushId, Coils, Phase, Position }
import /tracker { Sighting, Tilt }
import ./bell { Bell }
import ./search
import ./window { Estimate, Glimpse, long_pause }

// After this many microseconds unseen, the brush may have been lifted and put down again.
pub const longest_gap = 5_000

// A look takes its readings to come one straight after another. If the computer held them up, they
// count as a pause, and a wide look is taken in their place. To be within the longest gap, that has
// to begin by this long after the brush was last seen.
const latest_second_look = longest_gap - 13 * board.reading_time / 2

// Readings that were held up, and can't be taken again, still place the brush if that was for at
// most this many microseconds, and the brush moved at most this many micrometers meanwhile. Its
// speed is judged from those same readings, so the time has to be short even if it seems still.
const longest_delay = 100
const largest_blur = 100.0

// The windows are wide after this many microseconds, which is at every 16th point, and whenever the
// signal's strength has changed by more than refit_drift, which means that the brush has risen,
// sunk or tilted.
const refit_interval = 3_400
const refit_drift = 0.02

// They're also wide if the last sighting is older than this, as it is after a pause of 0.2 ms. The
// brush may have sunk since, and a bell of the wrong height slides to the wrong place.
const stale_after = 275

// And they're wide again if a wide look finds that the velocity was off by more than this, in
// micrometers per microsecond, or that the brush was sinking faster than refit_sinking_speed. Its
// bell was fitted at the wrong speed, so it has the wrong shape.
const refit_speed_change = 0.2
const refit_sinking_speed = 0.1

// A brisk landing changes the height even between quick polls. So if a narrow window's strength has
// grown by a fraction in this range, its bell is lowered by that fraction over growth_per_drop.
// Less growth hardly moves the tip, and more is too sudden for a hand.
const least_growth = 0.03
const most_growth = 0.25
const growth_per_drop = 2.7

// A bell whose strength has fallen by that much is raised in the same way. But a jump can look like
// that too, so the brush has to be this near to where it was expected.
const rising_surprise = 1_000.0

// The brush is lost if its bell is this faint, which is about 9 mm above the paper.
const faintest_peak = 400.0

// Below this, a reading's phase and brush number can't be trusted.
const faintest_reading = 100

// A slanting brush has a place where it's not heard, so an outer coil may rightly be silent, which
// is a signal up to this. If the last bell was loud there, the brush was gone for that reading.
const silence = 25.0

// How far a silent coil may be from the last bell, as a fraction of its peak, and how much that
// grows with each microsecond unseen. This allows for a handle that swings at 1,800° a second.
const silent_misfit = 0.055
const misfit_growth = 25e-6

// A bell that was fitted at the wrong speed has the wrong shape, so this much more is allowed for
// each micrometer per microsecond by which its look corrected the velocity.
const misfit_per_speed = 0.015

// A swing leaves both banks with the same height and scale, where a missed reading seldom does. So
// unless they're this close, no more time is allowed for than one wide window takes.
const swing_tolerance = 0.04
const wide_time = F64(8 * board.reading_time)

// The first look has no bell to be held to, so the second is held to it more strictly.
const first_silent_misfit = 0.03
const first_misfit = 0.07

// A first look that missed a reading can still pass for a brush that's very quick. So the first
// sighting allows for no more than this speed, in micrometers per microsecond.
const first_speed = 2.5

// A search that missed the brush for a reading can end far from it. A first look from there is too
// rough to tell a speed by, so it only counts if its peak is this near to where the search ended.
const farthest_find = 7_500.0

// The brush is lost if it's this far from where it was expected, since two coils can't place it.
const largest_surprise = 2_500.0

// A surprise corrects the velocity by its size over the time that it took, and over a damping. In
// quick polls it's mostly noise. After a pause it's mostly the hand speeding up or slowing down, so
// the velocity has by then changed by more than its average over the pause.
const quick_damping = 2.0
const pause_damping = 2.0 / 3.0

// A bell that was fitted while the brush sank is a little out of place, and part of the next
// surprise only makes up for that. So that one is taken to have needed this many microseconds more.
const settling_time = 500.0

// A bell that was lowered is placed less surely than one that was fitted.
const lowered_damping = 4.0

// The brush is lost if its peak is this far past an edge, where the coils hear only the bell's
// tail.
const farthest_peak = 3_500.0

pub type Tracker { track: Track? = none }

type Track {
  brush: BrushId,
  x: Estimate,
  y: Estimate,
  posture: Posture,
  is_confirmed: Bool,
  next_refit: Int,
  was_sinking: Bool = false,
  correction_x: F64 = 0.0,
  correction_y: F64 = 0.0,
}

// What the last wide windows said about how the brush is held. The reach is from peak to tip.
data Posture { reach_x: F64, reach_y: F64, lift: F64, tilt: Tilt, strength: F64 }

pub fn Tracker.new() -> Tracker { Tracker {} }

pub fn Tracker.is_following(self) -> Bool { @track is not none }

// Returns none if there's no brush to be found, or if it has just been lost. The call that loses a
// brush doesn't search again, so no loss goes unreported.
pub fn Tracker.next(edit self, is_patient: Bool = false) -> Sighting? {
  if @track is not none { return @follow() }
  found = try search.find_brush()
  began = Coils.now()
  @track = acquire(found)
  if @follow() is some(sighting) { return sighting }

  // A patient search takes its two looks again, if they were held up.
  if not is_patient or Coils.now() - began <= 16 * board.reading_time { return none }
  @track = acquire(found)
  @follow()
}

fn Tracker.follow(edit self) -> Sighting? {
  edit track = try @track
  sighting = track.follow()
  if sighting is none { @track = none }
  sighting
}

// Takes a first look at a brush. Nothing is reported until a second look has confirmed it, and has
// shown how fast it's moving.
fn acquire(found: search.Found) -> Track? {
  now = Coils.now()
  x = window.look(:columns, window.near(found.column, now), is_wide: true, is_first: true)
  y = window.look(:rows, window.near(found.row, now), is_wide: true, is_first: true)
  if not (is_plausible(x.estimate, :columns) and is_plausible(y.estimate, :rows)) { return none }
  if not x.estimate.peak.is_near(found.column.place(), farthest_find) { return none }
  if not y.estimate.peak.is_near(found.row.place(), farthest_find) { return none }

  // This window was placed roughly, so one of its coils may have heard almost nothing.
  brush = if x.first.signal > x.second.signal { x.first.brush } else { x.second.brush }
  Track {
    brush,
    x: x.estimate,
    y: y.estimate,
    posture: posture_of(x.estimate, y.estimate),
    is_confirmed: false,
    next_refit: now,
  }
}

fn Track.follow(edit self, is_second: Bool = false) -> Sighting? {
  decreases if is_second { 0 } else { 1 }

  now = Coils.now()
  is_wide = now >= @next_refit or now - @y.time > stale_after or not @is_confirmed or is_second

  // Until a brush is confirmed, next_refit is when its first look began.
  (began, readings) = if not @is_confirmed {
    (@next_refit, 16)
  } else {
    (now, if is_wide { 8 } else { 4 })
  }

  var x = window.look(:columns, @x, is_wide, lift: @posture.lift)
  var y = window.look(:rows, @y, is_wide, lift: @posture.lift)
  delay = Coils.now() - began - readings * board.reading_time
  if delay > 0 and @is_confirmed and not is_second and Coils.now() - @y.time <= latest_second_look {
    return @follow(is_second: true)
  }

  growth = (x.estimate.strength + y.estimate.strength) / @posture.strength - 1.0
  has_risen = least_growth < -growth < most_growth
    and x.estimate.peak.is_near(@x.peak_at(x.estimate.time), rising_surprise)
    and y.estimate.peak.is_near(@y.peak_at(y.estimate.time), rising_surprise)
  is_lowered = not is_wide and (least_growth < growth < most_growth or has_risen)
  if is_lowered {
    x.slide_lower(growth / growth_per_drop)
    y.slide_lower(growth / growth_per_drop)
  }

  if not (is_from(x, @brush) and is_from(y, @brush)) { return none }
  if not (is_plausible(x.estimate, :columns) and is_plausible(y.estimate, :rows)) { return none }
  if not (@is_confirmed or banks_agree(x.estimate, y.estimate)) { return none }

  // After a pause, the new bells are held to what the last ones would be at this height.
  drop = @posture.lift - max(posture_of(x.estimate, y.estimate).lift, 0.0)
  elapsed = y.estimate.time - @y.time
  has_sunk = is_wide and elapsed > long_pause and drop > 0.0
  (last_x, last_y) = if has_sunk { (@x.lowered(drop), @y.lowered(drop)) } else { (@x, @y) }
  if not (is_same_signal(last_x, x.estimate) and is_same_signal(last_y, y.estimate)) { return none }

  // The part of the peak's move that a change of height explains is no surprise.
  fall =
    0.5 * ((@x.bell.height - x.estimate.bell.height) + (@y.bell.height - y.estimate.bell.height))
  (from_x, from_y) = if is_wide { (shifted(@x, fall), shifted(@y, fall)) } else { (@x, @y) }
  if not (follows_from(from_x, x.estimate) and follows_from(from_y, y.estimate)) { return none }
  is_swing = could_be_a_swing(x.estimate.bell, y.estimate.bell)
  if not (@was_heard_throughout(last_x, x, is_swing, @correction_x)
      and @was_heard_throughout(last_y, y, is_swing, @correction_y)) {
    return none
  }

  settling = if is_wide and @was_sinking { settling_time / F64(elapsed) } else { 0.0 }
  damping = if not @is_confirmed {
    1.0
  } else if is_lowered {
    lowered_damping
  } else if elapsed > long_pause {
    pause_damping + settling
  } else {
    quick_damping + settling
  }

  old_speed = @speed()
  @x = with_new_velocity(from_x, x.estimate, damping)
  @y = with_new_velocity(from_y, y.estimate, damping)
  @correction_x = (@x.velocity - x.estimate.velocity).abs()
  @correction_y = (@y.velocity - y.estimate.velocity).abs()
  if delay > longest_delay or F64(delay) * max(old_speed, @speed()) > largest_blur { return none }

  speed = if @is_confirmed { @x.velocity } else { @x.velocity.clamp(-first_speed, first_speed) }
  @is_confirmed = true

  if is_wide {
    @posture = posture_of(@x, @y)
    @was_sinking = drop > refit_sinking_speed * F64(elapsed)
    had_right_speed = @correction_x <= refit_speed_change
      and @correction_y <= refit_speed_change
      and not @was_sinking
    @next_refit = if had_right_speed { now + refit_interval } else { now }
  } else if not (@x.strength + @y.strength).is_near(
    @posture.strength,
    refit_drift * @posture.strength,
  ) {
    @next_refit = now
  }

  @sighting(middle_phase(x.first.phase, x.second.phase, y.first.phase, y.second.phase), speed)
}

// How fast the brush is moving along either axis.
fn Track.speed(self) -> F64 { max(@x.velocity.abs(), @y.velocity.abs()) }

// Whether a brush in range could make this bell. The comparisons also refuse one that isn't finite.
fn is_plausible(estimate: Estimate, bank: Bank) -> Bool {
  -farthest_peak < estimate.peak < F64(bank.length) + farthest_peak
    and estimate.strength >= faintest_peak
    and F64(board.coil_depth) < estimate.bell.height < 25_000.0
    and estimate.bell.slope.abs() < 3.0
}

// Both banks hear the same resonator, so their bells have the same scale. A search that hears only
// the tail of a brush beyond the edge can take it for a fainter one on the paper, and this shows
// it. It isn't asked of a brush that's being followed, since a jolt at the edge would break the
// stroke.
fn banks_agree(x: Estimate, y: Estimate) -> Bool {
  x.bell.scale.is_near(y.bell.scale, 0.15 * y.bell.scale)
}

fn is_from(glimpse: Glimpse, brush: BrushId) -> Bool {
  [glimpse.first, glimpse.second].all(
    heard => heard.signal >= faintest_reading and heard.brush == brush
  )
}

fn could_be_a_swing(x: Bell, y: Bell) -> Bool {
  x.height.is_near(y.height, swing_tolerance * y.height)
    and x.scale.is_near(y.scale, swing_tolerance * y.scale)
}

// Whether a wide window's outer coils are near enough to the last bell, moved to the new peak.
fn Track.was_heard_throughout(
  self,
  before: Estimate,
  glimpse: Glimpse,
  is_swing: Bool,
  correction: F64,
) -> Bool {
  outer = glimpse.outer else return true
  unseen = if is_swing { F64(glimpse.estimate.time - before.time) } else { wide_time }
  for sample in outer {
    is_silent = sample.signal.abs() <= silence
    if @is_confirmed and not is_silent { continue }
    allowed = if @is_confirmed {
      silent_misfit + misfit_growth * unseen + misfit_per_speed * correction
    } else if is_silent {
      first_silent_misfit
    } else {
      first_misfit
    }

    expected = before.bell.signal_at(sample.place - (glimpse.estimate.peak - before.peak))
    if not ((sample.signal - expected).abs() <= allowed * before.strength) { return false }
  }

  true
}

fn shifted(known: Estimate, drop: F64) -> Estimate {
  Estimate { ..known, peak: known.peak + known.bell.shift_of(drop) }
}

// Whether a brush could have got from one estimate to the next, without going unseen.
fn follows_from(before: Estimate, after: Estimate) -> Bool {
  0 < after.time - before.time <= longest_gap
    and after.peak.is_near(before.peak_at(after.time), largest_surprise)
}

fn is_same_signal(before: Estimate, after: Estimate) -> Bool {
  0.5 * before.strength < after.strength < 2.0 * before.strength
}

fn with_new_velocity(before: Estimate, after: Estimate, damping: F64) -> Estimate {
  surprise = after.peak - before.peak_at(after.time)
  elapsed = F64(after.time - before.time)
  Estimate { ..after, velocity: before.velocity + surprise / (damping * elapsed) }
}

// The tilt correction. The resonator is up the shaft from the tip, and the peak is between the two.
fn posture_of(x: Estimate, y: Estimate) -> Posture {
  (slope_x, slope_y) = (x.bell.slope, y.bell.slope)
  rise = F64(board.tip_to_resonator) / (1.0 + slope_x * slope_x + slope_y * slope_y).sqrt()
  Posture {
    reach_x: x.bell.center - rise * slope_x - x.peak,
    reach_y: y.bell.center - rise * slope_y - y.peak,
    lift: 0.5 * (x.bell.height + y.bell.height) - rise - F64(board.coil_depth),
    tilt: Tilt { x: degrees(slope_x), y: degrees(slope_y) },
    strength: x.strength + y.strength,
  }
}

fn degrees(slope: F64) -> Int { slope.atan().to_degrees().round().to_int_clamped(-90, 90) }

fn Track.sighting(self, phase: Phase, x_velocity: F64) -> Sighting {
  // The columns were read first, so x is brought forward to the time of the rows.
  time = @y.time
  x = @x.peak + x_velocity * F64(time - @x.time) + @posture.reach_x
  y = @y.peak + @posture.reach_y
  overhang = max(max(-x, x - F64(board.width)), max(-y, y - F64(board.height)))
  Sighting {
    time,
    brush: @brush,
    position: Position {
      x: (x + 0.5).to_int_clamped(0, board.width),
      y: (y + 0.5).to_int_clamped(0, board.height),
    },
    clearance: max(@posture.lift, overhang).to_int_clamped(0),
    tilt: @posture.tilt,
    phase,
  }
}

// The median of four, so that one bad reading can't put ink on the paper.
fn middle_phase(a: Phase, b: Phase, c: Phase, d: Phase) -> Phase {
  (max(min(a, b), min(c, d)) + min(max(a, b), max(c, d))) / 2
}
