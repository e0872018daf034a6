// This file is only here for its proofs, which are about a whole session and not one call. They
// hold whatever the coils report.

must not panic

import ./brushscan {
  Calibration, Driver, Event, Measurement, Sheet, Sighting, is_on, is_within_reach, point_in,
}
import ./board { Coils, Timer }
import ./ink { Inker }
import ./simulator { Tablet }

pub data Frame { deadline: Int, thins: Bool, rests: Bool }
pub type Call = poll | frame(Frame) | stop | calibrate(Calibration) | set_sheet(Sheet)

// Returns the events from any series of calls on a new driver, which is stopped at the end.
pub fn session(calls: [Call]) -> List<Event> {
  // Every stroke ends exactly once: a draw or an end comes after each point and nowhere else.
  claim every i in 0..=result.size { is_open_at(result, i) == goes_on_at(result, i) }

  // No line crosses a gap in time or space, or joins two brushes. A frame's line may be longer, but
  // Driver.frame claims that it only stands for a run of its polls' lines, which are all short.
  claim if not calls.any(is_frame) {
    every i in 1..result.size { is_short_line(result[i - 1], result[i]) }
  }

  var driver = Driver(), events = List<Event>()
  for at, call in calls {
    invariant driver.last_point()
      == if events.is_empty() { none } else { point_in(events[events.size - 1]) }
    invariant every i in 0..events.size { is_open_at(events, i) == goes_on_at(events, i) }

    // Until there's a frame, each line is one poll's.
    invariant if not calls[..at].any(is_frame) {
      every i in 1..events.size { is_short_line(events[i - 1], events[i]) }
    }

    match call {
      :poll => events.push(driver.poll())
      :frame(frame) if frame.rests => events.append(driver.frame(frame.deadline, frame.thins))
      :frame(frame) => events.append(driver.frame_without_rests(frame.deadline, frame.thins))
      :stop => if driver.stop() is some(end) { events.push(end) }
      :calibrate(calibration) => driver.calibrate(calibration)
      :set_sheet(sheet) => driver.set_sheet(sheet) catch _ {}  // The app goes on after a refusal.
    }
  }

  if driver.stop() is some(end) { events.push(end) }
  events
}

// One sighting's event with no sheet set, and with one.
pub data Twins { plain: Event, on_sheet: Event }

// Turns the same sightings into events twice, as a driver's polls do.
pub fn with_and_without(
  sheet: Sheet,
  calibrations: [Calibration],
  sightings: [Sighting?],
) -> List<Twins> {
  // What's written wholly on the sheet comes out the same, whatever was written before it. That's
  // from any moment when neither has a stroke open, for as long as the plain ink is on the sheet.
  claim if succeeds {
    every from in 0..result.size {
      every to in from..result.size {
        if is_between_strokes(result, from) and is_wholly_on(sheet, result, from, to) {
          result[to].on_sheet == result[to].plain
        }
      }
    }
  }

  var plain = Inker(), events = List<Twins>()
  for calibration in calibrations { plain.calibrate(calibration) }
  var on_sheet = copy plain
  on_sheet.set_sheet(sheet)
  for sighting in sightings {
    // Each keeps its own sheet.
    invariant plain.sheet == brushscan.whole_area and on_sheet.sheet == sheet

    // Their calibrations stay the same, so only an open stroke can carry a difference forward.
    invariant every brush: board.BrushId {
      plain.calibration_of(brush) == on_sheet.calibration_of(brush)
    }

    invariant plain.last_point
      == if events.last() is some(last) { point_in(last.plain) } else { none }
    invariant on_sheet.last_point
      == if events.last() is some(last) { point_in(last.on_sheet) } else { none }
    invariant every from in 0..events.size {
      every to in from..events.size {
        if is_between_strokes(events, from) and is_wholly_on(sheet, events, from, to) {
          events[to].on_sheet == events[to].plain
        }
      }
    }

    events.push(Twins { plain: plain.next(sighting), on_sheet: on_sheet.next(sighting) })
  }

  events
}

// With the simulator as the provider, nothing is left to assume: these end and don't panic,
// whatever the tablet's script.
pub fn simulated_poll(edit driver: Driver, edit tablet: Tablet) -> Event {
  claim never panics
  claim terminates

  with Coils = edit tablet { driver.poll() }
}

pub fn simulated_frame(edit driver: Driver, edit tablet: Tablet, frame: Frame) -> List<Event> {
  claim never panics
  claim terminates

  Frame { deadline, thins, rests } = frame
  with Coils, Timer = edit tablet {
    if rests { driver.frame(deadline, thins) } else { driver.frame_without_rests(deadline, thins) }
  }
}

pub fn simulated_measure(edit tablet: Tablet) -> Measurement {
  claim never panics
  claim terminates

  with Coils = edit tablet { brushscan.measure() }
}

spec fn is_between_strokes(events: [Twins], at: Int) -> Bool {
  last = events.get(at - 1) else return true
  point_in(last.plain) is none and point_in(last.on_sheet) is none
}

spec fn is_wholly_on(sheet: Sheet, events: [Twins], from: Int, to: Int) -> Bool {
  every i in 0..events.size {
    if from <= i <= to and point_in(events[i].plain) is some(point) { is_on(sheet, point.position) }
  }
}

spec fn is_frame(call: Call) -> Bool { call is :frame(_) }

spec fn is_open_at(events: [Event], i: Int) -> Bool {
  0 < i <= events.size and events[i - 1] is :begin(_) | :draw(_)
}

spec fn goes_on_at(events: [Event], i: Int) -> Bool {
  0 <= i < events.size and events[i] is :draw(_) | :end(_)
}

spec fn is_short_line(earlier: Event, later: Event) -> Bool {
  :draw(to) = later else return true
  point_in(earlier) is some(from) and is_within_reach(from, to.brush, to.time, to.position)
}
