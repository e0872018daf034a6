// A 45-minute drill of straight strokes with two brushes, which checks each stroke against the
// simulator's script. Then the same readings are replayed, to time the driver by itself.
import brushscan { Driver }
import random
import brushscan/board { Coils }
import brushscan/simulator { Brush, Pose, Tablet }
import /tests/support/classroom { brushes, somewhere }
import /tests/support/measuring { calibrations_of, driver_with }
import /tests/support/tape { Recorder, Replay }

fn random_pose(edit rng: random.Rng, brush: Brush) -> Pose {
  Pose {
    x: somewhere(edit rng, 280.0),
    y: somewhere(edit rng, 200.0),
    tilt_x: 90.0 * rng.float() - 45.0,
    tilt_y: 90.0 * rng.float() - 45.0,
    brush,
  }
}

// Adds one stroke, at 0.2 to 2 m/s and with 1% to 100% of full force, and then a rest.
fn add_stroke(edit tablet: Tablet, edit rng: random.Rng) {
  brush = brushes[rng.below(2)]
  (from, to) = (random_pose(edit rng, brush), random_pose(edit rng, brush))
  (speed, force) = (0.2 + 1.8 * rng.float(), (0.1 + 0.9 * rng.float()).powi(2))
  travel = ((from.x - to.x).hypot(from.y - to.y) / speed).to_int() else panic("not a number")
  tablet.place(Pose { ..from, lift: 15.0 })
  tablet.move_to(from, rng.between(20, 200) * 1ms)
  tablet.move_to(Pose { ..from, force }, 3ms)
  tablet.move_to(Pose { ..to, force }, max(travel, 50) * 1ms)
  tablet.move_to(to, 3ms)
  tablet.move_to(Pose { ..to, lift: 15.0 }, rng.between(20, 200) * 1ms)
  tablet.take_away()
  tablet.hold(100ms)
}

// Returns how many points the driver made of the readings.
fn replay(edit driver: Driver, edit coils: Replay) -> Int {
  claim never allocates

  var points = 0
  while coils.next < coils.tape.size {
    if (with Coils = edit coils { driver.poll() }) is :begin(_) | :draw(_) { points += 1 }
  }

  points
}

data Tally {
  strokes: Int = 0,
  points: Int = 0,
  polls: Int = 0,
  ink_readings: Int = 0,
  squared_misses: F64 = 0.0,
  worst_miss: F64 = 0.0,
}

// Plays one scripted stroke, which has to come out as one stroke that's lifted.
fn Tally.play_stroke(edit self, edit driver: Driver, edit recorder: Recorder) {
  var lifts = 0
  while recorder.tablet.is_playing() {
    before = recorder.tape.size
    @polls += 1
    match with Coils = edit recorder { driver.poll() } {
      :begin(point) | :draw(point) => {
        truth = recorder.tablet.pose_at(point.time) else panic("ink with no brush")
        if truth.lift > 0.2 { panic("ink in the air at {point.time}") }
        (x, y) = (F64(point.position.x) / 1000.0, F64(point.position.y) / 1000.0)
        miss = (x - truth.x).hypot(y - truth.y)
        @squared_misses += miss * miss
        @worst_miss = max(@worst_miss, miss)
        @points += 1
        @ink_readings += recorder.tape.size - before
      }
      :end(:lifted) => lifts += 1
      :end(why) => panic("stroke {@strokes} ended as {why}")
      :no_brush | :hover(_) | :uncalibrated(_) => {}
    }
  }

  if lifts != 1 { panic("stroke {@strokes} came out as {lifts}") }
  @strokes += 1
}

fn main() {
  var recorder = Recorder { tablet: Tablet() }, rng = random.new(1), tally = Tally {}
  calibrations = calibrations_of(brushes)
  var driver = driver_with(calibrations), second_driver = driver_with(calibrations)
  var replayed_points = 0, busy = 0s
  while recorder.tablet.time < 45m.micros() {
    add_stroke(edit recorder.tablet, edit rng)
    tally.play_stroke(edit driver, edit recorder)

    // The brush is away between strokes, so the replay's clock may start over with each.
    var coils = Replay { tape: replace(edit recorder.tape, []) }
    began = Clock.monotonic()
    replayed_points += replay(edit second_driver, edit coils)
    busy += Clock.monotonic() - began
  }

  typical_miss = (tally.squared_misses / F64(tally.points)).sqrt()
  readings = F64(tally.ink_readings) / F64(tally.points)
  Console.print(
    "{tally.strokes} strokes, {tally.points} points, {readings.to_fixed(2)} readings a point"
  )
  Console.print(
    "error: {typical_miss.to_fixed(3)} mm RMS, {tally.worst_miss.to_fixed(3)} mm at worst"
  )
  Console.print("driver alone: {busy} in all, {busy.micros() * 1000 / tally.polls} ns a poll")
  if replayed_points != tally.points { panic("the replay gave other points") }
  if readings > 4.4 or typical_miss > 0.05 or tally.worst_miss > 0.5 {
    panic("the driver got worse")
  }
}
