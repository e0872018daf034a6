// Calibrates a brush, has a simulated hand write 永, and prints the driver's strokes as an SVG.
import brushscan { Calibration, Driver, Event, Measurement, Point }
import markup
import brushscan/board { Coils }
import brushscan/simulator { Pose, Tablet }
import ./hand

fn measure(edit tablet: Tablet, pose: Pose) -> Measurement {
  tablet.place(pose)
  with Coils = edit tablet { brushscan.measure() }
}

type Page { strokes: List<List<Point>> = [], open: List<Point> = [] }

fn Page.add(edit self, event: Event) {
  match event {
    :begin(point) | :draw(point) => @open.push(point)
    :end(_) => @strokes.push(replace(edit @open, []))
    :no_brush | :hover(_) | :uncalibrated(_) => {}
  }
}

fn main() {
  var tablet = Tablet(), driver = Driver(), page = Page {}
  resting = measure(edit tablet, Pose { x: 140.0, y: 100.0, lift: 0.5 })
  pressed = measure(edit tablet, Pose { x: 140.0, y: 100.0, force: 1.0 })
  driver.calibrate(Calibration(resting, pressed))

  hand.write_yong(edit tablet)
  var ink_readings = 0
  while tablet.is_playing() {
    before = tablet.reading_count
    page.add(with Coils = edit tablet { driver.poll() })
    if driver.is_drawing() { ink_readings += tablet.reading_count - before }
  }

  if driver.stop() is some(end) { page.add(end) }

  points = page.strokes.sum(stroke => stroke.size)
  each_point = (F64(ink_readings) / F64(points)).to_fixed(2)
  Log.line("{page.strokes.size} strokes, {points} points, {each_point} coil readings a point")
  Console.print(page.picture().text())
}

// The picture is in tenths of a millimeter. Each dab is the footprint of the hairs, which spread as
// they're pressed.
fn Page.picture(self) -> Html {
  var dabs = List<Html>()
  for stroke in @strokes {
    var last = stroke[0]
    for i, point in stroke {
      moved =
        (point.position.x - last.position.x).abs() + (point.position.y - last.position.y).abs()
      if i > 0 and moved < 300 and (point.pressure - last.pressure).abs() < 200 { continue }
      last = point
      (x, y) = (point.position.x / 100, point.position.y / 100)
      dabs.push("<circle cx='{x}' cy='{y}' r='{2 + point.pressure / 125}'/>")
    }
  }

  """
    <svg xmlns="http://www.w3.org/2000/svg" viewBox="0 0 2800 2000" width="840" height="600">
    <rect width="2800" height="2000" fill="#f6efdf"/>
    <path d="M500 100H2300V1900H500ZM500 100L2300 1900M2300 100L500 1900M1400 100V1900M500 1000H2300"
      fill="none" stroke="#dba593" stroke-width="4"/>
    <g fill="#1d1a18">{dabs}</g>
    </svg>
    """
}
