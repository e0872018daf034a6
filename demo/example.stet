// README.md's example, which example.tests holds to what's shown there.
import brushscan { Calibration, Driver, Event }
import brushscan/board { Coils, Timer }
import brushscan/simulator { Pose, Tablet }

fn show(event: Event) {
  match event {
    :begin(point) | :draw(point) => {
      (x, y) = (point.position.x, point.position.y)
      Console.print("ink at ({x}, {y}) with pressure {point.pressure}")
    }
    :end(why) => Console.print("the stroke ended: {why.name}")
    :uncalibrated(seen) => Console.print("brush {seen.brush} needs calibrating")
    :hover(_) | :no_brush => {}
  }
}

fn main() {
  var tablet = Tablet(), driver = Driver()

  // Calibrate each brush once: measure it just above the paper, and then pressed firmly.
  tablet.place(Pose { x: 50.0, y: 50.0, lift: 0.5 })
  resting = with Coils = edit tablet { brushscan.measure() }
  tablet.place(Pose { x: 50.0, y: 50.0, force: 1.0 })
  pressed = with Coils = edit tablet { brushscan.measure() }
  driver.calibrate(Calibration(resting, pressed))

  // Have the simulated hand draw a line of 30 mm in 60 ms, which fades to nothing.
  tablet.move_to(Pose { x: 80.0, y: 50.0 }, 60ms)
  tablet.hold(2ms)

  // Ask for the events in frames of 16 ms.
  while tablet.is_playing() {
    deadline = tablet.time + 16_000
    events = with Coils, Timer = edit tablet { driver.frame(deadline) }
    for event in events { show(event) }
  }

  // This ends a stroke that's still open.
  if driver.stop() is some(end) { show(end) }
}
