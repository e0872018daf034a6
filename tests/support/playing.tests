// An app that runs a driver on a tablet. Most tests script a tablet, call `App(tablet).play()`, and
// look at what was played. One that acts between calls makes those itself, and then calls `finish`.

import random { Rng }
import /board { Coils, Timer }
import /brushscan { Calibration, Driver, Event }
import /simulator { Tablet }
import ./busy { Busy, HoldUp }
import ./hands { soft, stiff }
import ./measuring { calibrations_of, driver_with }
import ./strokes { Played, strokes_in }

// It has the default brush's calibration, as four numbers.
pub fn usual_driver() -> Driver {
  driver_with([Calibration { brush: 1, rest: 600, threshold: 615, full: 3_200 }])
}

// It has measured the soft brush and the stiff one.
pub fn measured_driver() -> Driver { driver_with(calibrations_of([soft, stiff])) }

// The frames that an app asks for. The length is in microseconds.
pub data Frames { length: Int = 16_000, thins: Bool = true, rests: Bool = true }

pub const single_polls: Frames? = none

// It keeps the events of each poll or frame, and all of them in one list with those of its stops.
pub unique type App {
  pub driver: Driver,
  pub busy: Busy,
  calls: List<List<Event>> = [],
  events: List<Event> = [],
}

pub fn App.new(
  take tablet: Tablet,
  take driver: Driver = usual_driver(),
  take hold_ups: List<HoldUp> = [],
) -> App {
  App { driver, busy: Busy { tablet, hold_ups } }
}

pub fn App.tablet(self) -> edit Tablet { @busy.tablet }

// Plays the script to its end. The pauses take turns after the calls.
pub fn App.play(take self, frames: Frames? = single_polls, pauses: [Duration] = [0s]) -> Played {
  while @tablet().is_playing() {
    pause = pauses[@calls.size % pauses.size]
    _ = if frames is some(kind) { @next_frame(kind) } else { [@poll()] }
    @tablet().stall(pause)
  }

  @finish()
}

// Expects the poll to keep to its limit of readings.
pub fn App.poll(edit self) -> Event {
  (readings, began) = (@tablet().reading_count, @tablet().time)
  was_following = @driver.is_following()
  event = with Coils = edit @busy { @driver.poll() }
  count = @tablet().reading_count - readings
  was_held_up = @tablet().time - began > count * board.reading_time
  expect count <= if not was_following { 42 } else if was_held_up { 16 } else { 8 }
  @keep([event])
  event
}

pub fn App.frame(edit self, deadline: Int, thins: Bool = true, rests: Bool = true) -> List<Event> {
  events = if rests {
    with Coils, Timer = edit @busy { @driver.frame(deadline, thins) }
  } else {
    with Coils = edit @busy { @driver.frame_without_rests(deadline, thins) }
  }

  @keep(events)
  events
}

// A frame that lasts its length from now.
pub fn App.next_frame(edit self, kind: Frames = Frames {}) -> List<Event> {
  @frame(@tablet().time + kind.length, kind.thins, kind.rests)
}

fn App.keep(edit self, events: [Event]) {
  @calls.push(copy events)
  @events.extend(events)
}

// Expects a second stop to end nothing.
pub fn App.stop(edit self) -> Event? {
  stopped = @driver.stop()
  expect @driver.stop() is none
  if stopped is some(end) { @events.push(end) }
  stopped
}

// Stops, and gathers the strokes.
pub fn App.finish(take self) -> Played {
  _ = @stop()
  Played { tablet: @busy.tablet, calls: @calls, strokes: strokes_in(@events) }
}

// Pauses of up to this many microseconds: none, even ones, uneven ones, short ones, or long ones
// among quick polls.
pub fn any_pauses(edit rng: Rng, longest: Int = 3_000) -> List<Duration> {
  match rng.below(5) {
    0 => [0s]
    1 => [rng.below(longest + 1) * 1us]
    2 => List.filled_by(11, _ => rng.below(longest + 1) * 1us)
    3 => List.filled_by(11, _ => rng.below(500) * 1us)
    else => List.filled_by(11, _ => if rng.chance(0.3) { longest * 1us } else { 0s })
  }
}

// Half of the frames are of 16 ms, and the others are shorter.
pub fn any_frame_length(edit rng: Rng) -> Int { min(rng.between(1, 32_000), 16_000) }

// Plays the script in frames of any length, with any pauses up to the longest. In half of the runs,
// a frame that begins by following the brush is held up for up to 1.5 ms after each rest.
pub fn App.play_in_any_frames(take self, longest_pause: Int, edit rng: Rng) -> Played {
  (pauses, length) = (any_pauses(edit rng, longest_pause), any_frame_length(edit rng))
  hold_ups = List.filled_by(rng.below(2) * 5, _ => {
    HoldUp { time: rng.below(8) * 50us, delay: min(rng.below(3_000), 1_500) * 1us }
  })

  while @tablet().is_playing() {
    @busy.hold_ups.clear()
    @busy.after_rests = if @driver.is_following() { hold_ups } else { [] }
    _ = @next_frame(Frames { length })
    pause = pauses[@events.size % pauses.size]
    @tablet().stall(pause)
  }

  @finish()
}
