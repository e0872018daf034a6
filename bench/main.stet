// Times the package as a caller would use it. The digest covers every event, so two builds that
// print the same have given the same answers.
//
//     stet build bench/main.stet -o tmp/bench && tmp/bench live 3
import brushscan { Calibration, Driver, Event }
import random
import brushscan/board { Coils }
import brushscan/simulator { Pose, Tablet }
import /tests/support/classroom { brushes }
import /tests/support/measuring { calibrations_of, driver_with }
import /tests/support/tape { Recorder, Replay, Taped }
import ./lesson

type Load =
  | live    // the lesson, on the simulated tablet
  | replay  // the lesson's readings, given to the driver alone
  | tiny    // 100,000 new tablets and drivers, each for one dot
  | paused  // the lesson, with 3 ms between polls
  | odd     // a noisy tablet that's scripted as it plays, with a brush that's at times nearly flat

data Tally { polls: Int = 0, strokes: Int = 0, digest: Int = 0 }

inline fn Tally.add(edit self, event: Event) {
  @polls += 1
  @digest = 3 *% @digest +% match event {
    :begin(p) | :draw(p) =>
      p.time +% p.position.x +% p.position.y +% p.tilt.x +% p.tilt.y +% p.pressure
    :hover(s) | :uncalibrated(s) =>
      s.time +% s.position.x +% s.position.y +% s.tilt.x +% s.tilt.y +% s.clearance +% s.phase
    :end(why) => {
      @strokes += 1
      Int(why)
    }
    :no_brush => 7
  }
}

fn scripted_lesson() -> Tablet {
  var tablet = Tablet(), rng = random.new(1), turns: Size = 0
  while tablet.script_end() < lesson.length.micros() {
    lesson.add_moves(edit tablet, lesson.turn(edit rng, turns))
    turns += 1
  }

  tablet
}

fn Tally.play(edit self, edit driver: Driver, edit tablet: Tablet) {
  while tablet.is_playing() {
    @add(with Coils = edit tablet { driver.poll() })
  }
}

fn record(calibrations: [Calibration]) -> List<Taped> {
  var recorder = Recorder { tablet: scripted_lesson() }, driver = driver_with(calibrations)
  while recorder.tablet.is_playing() {
    _ = with Coils = edit recorder { driver.poll() }
  }

  take recorder.tape
}

fn Tally.replay(edit self, edit driver: Driver, edit coils: Replay) {
  coils.next = 0
  while coils.next < coils.tape.size {
    @add(with Coils = edit coils { driver.poll() })
  }
}

fn Tally.play_dots(edit self, calibrations: [Calibration]) {
  for seed in 0..100_000 {
    var tablet = Tablet(seed), driver = driver_with(calibrations)
    tablet.place(Pose { x: 50.0, y: 50.0, force: 0.5 })
    tablet.hold(2ms)
    @play(edit driver, edit tablet)
  }
}

fn Tally.play_with_pauses(edit self, edit driver: Driver, edit tablet: Tablet) {
  while tablet.is_playing() {
    @add(with Coils = edit tablet { driver.poll() })
    tablet.stall(3ms)
  }
}

fn Tally.play_oddly(edit self, edit driver: Driver) {
  var tablet = Tablet(noise: 40.0)
  for step in 0..200_000 {
    turn = F64(step) / 500.0
    (x, y) = (140.0 + 150.0 * turn.sin(), 100.0 + 110.0 * (0.7 * turn).cos())
    tablet.move_to(Pose { x, y, force: 0.5, tilt_x: 88.0 * (0.3 * turn).sin() }, 300us)
    @play(edit driver, edit tablet)
  }
}

fn usage() -> u8 {
  Log.line("usage: bench live|replay|tiny|paused|odd ROUNDS")
  2
}

fn main() -> u8 {
  [name, count] = Env.args() else return usage()
  load = Load.all.first_where(load => name == load.name) else return usage()
  rounds = count.to_int() else return usage()

  calibrations = calibrations_of(brushes)
  var coils = Replay { tape: if load is :replay { record(calibrations) } else { [] } }
  var tally = Tally {}, times = List<Duration>()
  for _ in 0..rounds {
    began = Clock.monotonic()
    var driver = driver_with(calibrations)
    tally = Tally {}
    match load {
      :live => {
        var tablet = scripted_lesson()
        tally.play(edit driver, edit tablet)
      }
      :paused => {
        var tablet = scripted_lesson()
        tally.play_with_pauses(edit driver, edit tablet)
      }
      :replay => tally.replay(edit driver, edit coils)
      :tiny => tally.play_dots(calibrations)
      :odd => tally.play_oddly(edit driver)
    }

    times.push(Clock.monotonic() - began)
  }

  Console.print("{tally.polls} polls, {tally.strokes} strokes, digest {tally.digest}")
  times.sort()
  if times.first() is some(best) {
    Log.line("a round: {best.ms()} ms at best, {times[times.size / 2].ms()} ms in the middle")
  }

  0
}
