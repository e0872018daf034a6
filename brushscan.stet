// A driver for a calligraphy tablet that can listen to one coil at a time.
//
// Provide board.Coils and board.Timer, as simulator.Tablet does, and call `frame` for each frame's
// events. Or call `poll` in a loop, which takes a few readings and returns one event. Positions are
// in micrometers, and times in microseconds.

pub module

// proved.stet has the stricter line. Here, it would also bind every provider of Coils.
must only panic explicitly

import ./board { BrushId, Coils, Microseconds, Position, Timer }
import ./calibration
import ./ink { Inker }
import ./search
import ./sheet
import ./thinning { Thinner }
import ./tracker { Tracker }

pub type Event = ink.Event
pub type Point = ink.Point
pub type Ending = ink.Ending
pub type Sighting = tracker.Sighting
pub type Tilt = tracker.Tilt
pub type Calibration = calibration.Calibration
pub type CalibrationError = calibration.CalibrationError
pub type Measurement = calibration.Measurement
pub type Pressure = calibration.Pressure
pub type Sheet = sheet.Sheet
pub type SheetError = sheet.SheetError

pub const full_pressure = calibration.full_pressure

// A new driver's sheet.
pub const whole_area: Sheet = sheet.whole_area

// A frame's longest rests, in microseconds. After a full 1 ms, a brush that set off at 1.5 m/s can
// be just too far from where it's expected.
const following_rest = 900
const searching_rest = 3_000

// A driver can't be copied, since both copies would end the same stroke.
pub unique type Driver { tracker: Tracker, inker: Inker }
  claim if @is_drawing() { @is_following() }

// No brush inks until it has been calibrated.
pub fn Driver.new() -> Driver {
  claim not result.is_drawing()
  claim every brush: BrushId { result.calibration_of(brush) is none }
  claim every position: Position { is_on(result.sheet(), position) }

  Driver { tracker: Tracker(), inker: Inker() }
}

// Listens for about 55 ms, or longer if it's held up, to a brush that's within 3 mm of the paper.
// Measure it once at rest and once pressed firmly, and give the two to Calibration.new.
pub fn measure() -> Measurement fails CalibrationError uses Coils { calibration.measure() }

// Replaces any earlier calibration of the same brush, from the next poll on.
pub fn Driver.calibrate(edit self, calibration: Calibration) {
  claim @calibration_of(calibration.brush) == calibration
  claim every brush: BrushId {
    brush == calibration.brush or @calibration_of(brush) == (old self).calibration_of(brush)
  }

  claim @last_point() == (old self).last_point()
  claim @sheet() == (old self).sheet()

  @inker.calibrate(calibration)
}

pub fn Driver.calibration_of(self, brush: BrushId) -> Calibration? { @inker.calibration_of(brush) }

// Keeps every brush's ink on this rectangle, edges included, from the next poll on. If it's
// refused, the sheet stays as it was.
pub fn Driver.set_sheet(edit self, sheet: Sheet) fails SheetError {
  claim succeeds
    == (0 <= sheet.left < sheet.right <= 280_000 and 0 <= sheet.top < sheet.bottom <= 200_000)
  claim @sheet() == if succeeds { sheet } else { (old self).sheet() }
  claim @last_point() == (old self).last_point()
  claim every brush: BrushId { @calibration_of(brush) == (old self).calibration_of(brush) }

  @inker.set_sheet(sheet)
}

pub fn Driver.sheet(self) -> Sheet { @inker.sheet }

// Call this at least every 5 ms, counting the 0.4 ms that following the brush may take, so pause
// for no more than 4.6 ms, or 3 ms to keep flicks and landings whole. After a gap of over 5 ms, the
// brush counts as lost. If the computer holds up a poll that's following the brush, its readings
// count as a pause, and it takes 8 more.
pub simd fn Driver.poll(edit self) -> Event uses Coils {
  spec before = (old self).last_point()

  // Whatever the coils report, a poll is short. It only looks again if it was held up.
  claim Coils.listen.calls.size <= if (old self).is_following() { 16 } else { 42 }
  claim if (old self).is_following() and Coils.listen.calls.size > 8 {
    tracker.overran(Coils.now.calls, Coils.listen.calls.size - 8)
  }

  claim terminates

  claim Tracker.next.calls.size == 1

  // Ink begins exactly when a brush on the sheet passes its own threshold.
  claim every Tracker.next(_) returned sighting {
    (result is :begin(_))
      == (before is none
        and sighting is some(seen)
        and seen.clearance <= 1_000
        and is_on(@sheet(), seen.position)
        and @calibration_of(seen.brush) is some(brush)
        and seen.phase > brush.threshold)
  }

  // It goes on exactly while that brush stays on the sheet, within a hand's reach and above half
  // its threshold.
  claim every Tracker.next(_) returned sighting {
    (result is :draw(_))
      == (before is some(last)
        and sighting is some(seen)
        and seen.clearance <= 2_000
        and is_on(@sheet(), last.position)
        and is_on(@sheet(), seen.position)
        and is_within_reach(last, seen.brush, seen.time, seen.position)
        and @calibration_of(seen.brush) is some(brush)
        and 2 * seen.phase > brush.rest + brush.threshold)
  }

  // A point is where the brush was seen, with that brush's pressure, which is never zero.
  claim every Tracker.next(_) returned sighting {
    if point_in(result) is some(point) {
      sighting is some(seen)
        and @calibration_of(seen.brush) is some(brush)
        and (point.time, point.brush, point.position, point.tilt)
          == (seen.time, seen.brush, seen.position, seen.tilt)
        and point.pressure == brush.pressure(seen.phase)
        and point.pressure > 0
    }
  }

  // No ink lies off the sheet.
  claim stays_on(@sheet(), before, result)

  // Without ink, the event says why, and a brush that's seen is passed on.
  claim every Tracker.next(_) returned sighting {
    match result {
      :no_brush => sighting is none
      :uncalibrated(seen) => sighting == seen and @calibration_of(seen.brush) is none
      :hover(seen) => sighting == seen and @calibration_of(seen.brush) is not none
      :end(why) =>
        before is some(last) and why == ending_of(last, sighting, @calibration_of(last.brush))
      :begin(_) | :draw(_) => true
    }
  }

  // Ink begins only if two clear readings of that very brush were past its threshold.
  claim if result is :begin(point) {
    @calibration_of(point.brush) is some(brush)
      and tracker.heard_from(Coils.listen.calls, point.brush, brush.threshold + 1, 4095) >= 2
  }

  // An open stroke can only go on or end, and nothing else can.
  claim (result is :draw(_) | :end(_)) == (before is not none)
  claim @last_point() == point_in(result)

  // A brush that's lost ends its stroke, so no stroke is open during a search.
  claim if before is not none and not @is_following() { result == :end(:lost) }
  claim if @is_drawing() { @is_following() }

  // So a line is never drawn to a brush that had to be found, and each takes only a few readings.
  claim if result is :draw(_) {
    search.find_brush never called and Coils.listen.calls.size <= 16
  }

  claim every brush: BrushId { @calibration_of(brush) == (old self).calibration_of(brush) }
  claim @sheet() == (old self).sheet()

  @inker.next(@tracker.next())
}

// Polls until a poll ends at or after the deadline, which is on the tablet's clock, and returns the
// events in order. It rests between polls, and returns early if the clock stops or runs backward.
//
// If it thins, it leaves out points that are close to the line between those that it gives, and of
// each run of events outside a stroke, it gives only the last.
pub fn Driver.frame(edit self, deadline: Int, thins: Bool = true) -> List<Event> uses Coils, Timer {
  claim gives(result, (old self).last_point(), Driver.poll.calls, thins)
  claim leads_to(@last_point(), (old self).last_point(), result)
  claim @sheet() == (old self).sheet() and all_stay_on(@sheet(), (old self).last_point(), result)

  // A rest is short, isn't planned past the deadline, and has a poll on each side.
  claim before Timer.wait(rest) {
    rest <= 3_000 and last Coils.now() returned now and now + rest <= deadline
  }

  claim before Timer.wait(rest) { rest <= 1_000 or last Tracker.next(_) returned none }
  claim before Timer.wait(_) { Driver.poll.calls.size == Timer.wait.calls.size + 1 }
  claim after Timer.wait(_) returned _ { Driver.poll called }

  @poll_until(deadline, thins, rest => Timer.wait(rest))
}

// The same with no rests, so the provider needn't be able to wait.
pub fn Driver.frame_without_rests(edit self, deadline: Int, thins: Bool = true) -> List<Event>
    uses Coils {
  claim gives(result, (old self).last_point(), Driver.poll.calls, thins)
  claim leads_to(@last_point(), (old self).last_point(), result)
  claim @sheet() == (old self).sheet() and all_stay_on(@sheet(), (old self).last_point(), result)

  @poll_until(deadline, thins, _ => {})
}

fn Driver.poll_until(edit self, deadline: Int, thins: Bool, rest: fn(Microseconds)) -> List<Event> {
  claim gives(result, (old self).last_point(), Driver.poll.calls, thins)
  claim leads_to(@last_point(), (old self).last_point(), result)
  claim @sheet() == (old self).sheet() and all_stay_on(@sheet(), (old self).last_point(), result)
  claim terminates

  // It reads and returns nothing exactly when the deadline has already come.
  claim Coils.now.calls.first()?.result is some(began) and result.is_empty() == (began >= deadline)
  claim if result.is_empty() { Coils.listen never called }

  var thinner = Thinner(thins, @last_point()), now = Coils.now()
  while now < deadline {
    invariant thinner.polled == events_of(Driver.poll.calls)
    invariant thinner.is_on == thins and thinner.earlier == (old self).last_point()
    invariant leads_to(@last_point(), (old self).last_point(), thinner.events)
    invariant @sheet() == (old self).sheet()
    invariant all_stay_on(@sheet(), (old self).last_point(), thinner.events)
    decreases board.end_of_time - now

    if not thinner.is_empty() { rest(@rest_for(deadline - now)) }
    thinner.add(@poll())
    ended = Coils.now()
    if ended <= now { break }
    now = ended
  }

  thinner.finish()
}

// The next frame's first poll may come straight after this one's last, and is then held closely to
// that one's bell. A bell is fitted badly if the brush set off in a long rest, so while a brush is
// followed, the rests taper off toward the deadline.
fn Driver.rest_for(self, time_left: Int) -> Microseconds {
  require time_left > 0

  if not @is_following() { return min(searching_rest, time_left) }
  if @tracker.doubts_velocity() { 0 } else { min(following_rest, time_left / 3) }
}

// Returns the end of the stroke that's being drawn, if there is one. Call it after the last poll.
pub fn Driver.stop(edit self) -> Event? {
  claim result == if (old self).is_drawing() { some(Event.end(:stopped)) } else { none }
  claim not @is_drawing()
  claim every brush: BrushId { @calibration_of(brush) == (old self).calibration_of(brush) }
  claim @sheet() == (old self).sheet()

  @inker.stop()
}

// The latest point of the stroke that's being drawn, if there is one.
pub fn Driver.last_point(self) -> Point? { @inker.last_point }

pub fn Driver.is_drawing(self) -> Bool { @last_point() is not none }

// Whether the driver knows where the brush is. If it doesn't, the next poll searches for it.
pub fn Driver.is_following(self) -> Bool { @tracker.is_following() }

// Whether a frame's events are those of its polls, less only some that thinning may leave out.
pub spec fn gives(
  events: [Event],
  earlier: Point?,
  polls: [CallOf<Driver.poll>],
  thins: Bool,
) -> Bool {
  if not thins { return events == events_of(polls) }
  thinning.can_thin_to(earlier, events_of(polls), events)
}

// Whether a frame's events carry the writing on from the earlier point to the latest. A draw or an
// end comes after each point and nowhere else.
pub spec fn leads_to(latest: Point?, earlier: Point?, events: [Event]) -> Bool {
  latest == thinning.point_before(earlier, events, events.size) and every i in 0..events.size {
    (events[i] is :draw(_) | :end(_)) == (thinning.point_before(earlier, events, i) is not none)
  }
}

pub spec fn is_on(sheet: Sheet, position: Position) -> Bool {
  sheet.left <= position.x <= sheet.right and sheet.top <= position.y <= sheet.bottom
}

// Whether any ink that an event leaves is on the sheet. A straight line is, if both its ends are.
pub spec fn stays_on(sheet: Sheet, earlier: Point?, event: Event) -> Bool {
  match event {
    :begin(point) => is_on(sheet, point.position)
    :draw(to) => earlier is some(from) and is_on(sheet, from.position) and is_on(sheet, to.position)
    else => true
  }
}

pub spec fn all_stay_on(sheet: Sheet, earlier: Point?, events: [Event]) -> Bool {
  every i in 0..events.size {
    stays_on(sheet, thinning.point_before(earlier, events, i), events[i])
  }
}

spec fn events_of(polls: [CallOf<Driver.poll>]) -> [Event] { polls.filter_map(poll => poll.result) }

pub spec fn point_in(event: Event) -> Point? {
  match event {
    :begin(point) | :draw(point) => point
    else => none
  }
}

// Why a stroke that can't go on from its last point has ended.
pub spec fn ending_of(last: Point, sighting: Sighting?, calibration: Calibration?) -> Ending {
  seen = sighting else return :lost
  brush = calibration else return :lost
  if not is_within_reach(last, seen.brush, seen.time, seen.position) { return :lost }
  if 2 * seen.phase <= brush.rest + brush.threshold { :lifted } else { :left_paper }
}

// The same brush, at most 5 ms later, and no farther than 1 mm plus what 5 m/s would cover.
pub spec fn is_within_reach(last: Point, brush: BrushId, time: Int, position: Position) -> Bool {
  elapsed = time - last.time
  reach = 1_000 + 5 * elapsed
  (dx, dy) = (position.x - last.position.x, position.y - last.position.y)
  brush == last.brush and 0 < elapsed <= 5_000 and dx * dx + dy * dy <= reach * reach
}
