// Follows a brush from one poll to the next: which kind of look to take, and whether its readings
// can be used.

part of tracker

// The phase that a look heard, and how long its readings were held up.
data Look { phase: Phase, delay: window.Delay }

// A look is wide if the last sighting is older than this, as it is after a pause of 0.2 ms. The
// brush may have sunk since, and a bell of the wrong height slides to the wrong place.
const stale_after = 275

inline fn Track.follow(edit self) -> Sighting? {
  claim Coils.listen.calls.size <= 16

  now = Coils.now()
  is_wide = now >= @next_refit or now - @known.y_time > stale_after
  old_speed = @speed()
  look = try if is_wide { @look_wide(now) } else { @look(now) }
  if @is_blurred(look.delay, old_speed) { return none }
  @sighting(look.phase, @known.velocity.x())
}

inline fn Track.look(edit self, now: Microseconds) -> Look? {
  claim if result is some(look) { is_amid(Coils.listen.calls, @brush, look.phase) }

  scan = @window.scan(@known, now)
  if @should_look_again(scan) { return @last_look(scan.ended) }
  Look { phase: try @slide(scan), delay: scan.delay }
}

simd fn Track.look_wide(edit self, now: Microseconds) -> Look? {
  claim if result is some(look) { is_amid(Coils.listen.calls, @brush, look.phase) }

  scan = @window.scan_wide(@known, now, :refit(@posture.lift))
  if @should_look_again(scan.inner) { return @last_look(scan.inner.ended) }
  Look { phase: try @refit(scan), delay: scan.inner.delay }
}

// A wide look that isn't taken again, even if it's held up.
simd fn Track.last_look(edit self, now: Microseconds) -> Look? {
  claim if result is some(look) { is_amid(Coils.listen.calls, @brush, look.phase) }

  scan = @window.scan_wide(@known, now, :refit(@posture.lift))
  Look { phase: try @refit(scan), delay: scan.inner.delay }
}

// A look takes its readings to come one straight after another. If the computer held them up, they
// count as a pause, and a wide look is taken in their place. To see the brush within the longest
// gap, that has to begin by this long after it was last seen.
const latest_second_look = longest_gap - window.wide_sighting_time

inline fn Track.should_look_again(self, scan: Scan) -> Bool {
  scan.delay > 0 and scan.ended - @known.y_time <= latest_second_look
}

// Readings that were held up, and can't be taken again, still place the brush if that was for at
// most this many microseconds, and the brush moved at most this many micrometers meanwhile. Its
// speed is judged from those same readings, so the time has to be short even if it seems still.
const longest_delay = 100
const largest_blur = 100.0

// Whether the readings that were used took too long, at the brush's speed before or after.
inline fn Track.is_blurred(self, delay: Int, old_speed: F64) -> Bool {
  if delay <= 0 { return false }
  delay > longest_delay or F64(delay) * larger(old_speed, @speed()) > largest_blur
}

// Returns none unless the readings are all of this brush, and came soon enough after the last.
inline fn Track.phase_in(self, glimpse: Glimpse) -> Phase? {
  [a, b, c, d] = glimpse.readings
  if not (@gave(a) and @gave(b) and @gave(c) and @gave(d)) { return none }
  if not (0 < glimpse.x_elapsed <= longest_gap and 0 < glimpse.y_elapsed <= longest_gap) {
    return none
  }

  middle_phase(a.phase, b.phase, c.phase, d.phase)
}

// Below this, a reading's phase and brush number can't be trusted.
const faintest_reading = 100

inline fn Track.gave(self, reading: Reading) -> Bool {
  reading.signal >= faintest_reading and reading.brush == @brush
}

// The median of four, so that one bad reading can't put ink on the paper.
fn middle_phase(a: Phase, b: Phase, c: Phase, d: Phase) -> Phase {
  claim [a, b, c, d].count(phase => phase <= result) >= 2
  claim [a, b, c, d].count(phase => phase >= result) >= 2

  (max(min(a, b), min(c, d)) + min(max(a, b), max(c, d))) / 2
}
