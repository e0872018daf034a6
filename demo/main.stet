// Calibrates a brush, has a simulated hand write 永, and prints the driver's strokes as an SVG.
import brushscan { Calibration, Driver, Event, Measurement, Point, Sheet }
import markup
import brushscan/board { Coils, Timer }
import brushscan/simulator { Pose, Tablet }
import ./hand

// The square that the picture shows.
const sheet = Sheet { left: 50_000, top: 10_000, right: 230_000, bottom: 190_000 }

fn measure(edit tablet: Tablet, pose: Pose) -> Measurement {
  tablet.place(pose)
  with Coils = edit tablet { brushscan.measure() }
}

type Page { strokes: List<List<Point>> = [], open: List<Point> = [] }

fn Page.add(edit self, event: Event) {
  match event {
    :begin(point) | :draw(point) => @open.push(point)
    :end(_) => @strokes.push(replace(edit @open, []))
    :no_brush | :hover(_) | :uncalibrated(_) => {}
  }
}

fn main() {
  var tablet = Tablet(), driver = Driver(), page = Page {}
  resting = measure(edit tablet, Pose { x: 140.0, y: 100.0, lift: 0.5 })
  pressed = measure(edit tablet, Pose { x: 140.0, y: 100.0, force: 1.0 })
  driver.calibrate(Calibration(resting, pressed))
  driver.set_sheet(sheet)

  hand.write_yong(edit tablet)
  before = tablet.reading_count
  while tablet.is_playing() {
    deadline = tablet.time + 16_000
    events = with Coils, Timer = edit tablet { driver.frame(deadline) }
    for event in events { page.add(event) }
  }

  if driver.stop() is some(end) { page.add(end) }

  points = page.strokes.sum(stroke => stroke.size)
  readings = tablet.reading_count - before
  Log.line("{page.strokes.size} strokes, {points} points, {readings} coil readings")
  Console.print(page.picture().text())
}

// The footprint of the hairs, which spread as they're pressed. The picture is in tenths of a
// millimeter.
data Dab { x: Int, y: Int, radius: Int }

fn Dab.new(x: Int, y: Int, pressure: Int) -> Dab {
  Dab { x: x / 100, y: y / 100, radius: 2 + pressure / 125 }
}

// Thinned points can be far apart, so each line between two is filled in, with a dab at least every
// 0.2 mm and every 2% of full pressure.
fn dabs_along(stroke: [Point]) -> List<Dab> {
  first = stroke[0]
  var dabs: List<Dab> = [Dab(first.position.x, first.position.y, first.pressure)]
  for i in 1..stroke.size {
    (from, to) = (stroke[i - 1], stroke[i])
    (dx, dy) = (to.position.x - from.position.x, to.position.y - from.position.y)
    swell = to.pressure - from.pressure
    steps = max(dx.abs() + dy.abs(), swell.abs()).ceil_div(200)
    for step in 1..=steps {
      (x, y) = (from.position.x + dx * step / steps, from.position.y + dy * step / steps)
      dabs.push(Dab(x, y, from.pressure + swell * step / steps))
    }
  }

  dabs
}

fn Page.picture(self) -> Html {
  var dabs = List<Html>()
  for dab in @strokes.flat_map(dabs_along) {
    dabs.push("<circle cx='{dab.x}' cy='{dab.y}' r='{dab.radius}'/>")
  }

  """
    <svg xmlns="http://www.w3.org/2000/svg" viewBox="0 0 2800 2000" width="840" height="600">
    <rect width="2800" height="2000" fill="#f6efdf"/>
    <path d="M500 100H2300V1900H500ZM500 100L2300 1900M2300 100L500 1900M1400 100V1900M500 1000H2300"
      fill="none" stroke="#dba593" stroke-width="4"/>
    <g fill="#1d1a18">{dabs}</g>
    </svg>
    """
}
