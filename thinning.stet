// Gathers a frame's events, and leaves out those that the app can do without.
//
// The newest event is always kept, until a later one can stand for it. The points that are left out
// aren't stored. Each only narrows the slopes that a line from the last point given may have, so an
// event takes the same work however long the frame is.

part proofs/thinning

import ./board { Microseconds }
import ./ink { Event, Point }

// What's blended along a line.
type Quantity = x | y | tilt_x | tilt_y | pressure

fn Quantity.at(self, point: Point) -> Int {
  match self {
    :x => point.position.x
    :y => point.position.y
    :tilt_x => point.tilt.x
    :tilt_y => point.tilt.y
    :pressure => point.pressure
  }
}

// How far the line may be from a point that's left out.
fn Quantity.tolerance(self, point: Point) -> Int {
  match self {
    :x | :y => 100
    :tilt_x | :tilt_y => 2
    :pressure => 20 + point.pressure / 50
  }
}

// A change over a time, as an exact fraction. With a run of zero, it's infinite.
data Slope { rise: i128, run: Microseconds } where -(1 << 65) <= rise <= 1 << 65

fn Slope.at_most(self, other: Slope) -> Bool { @rise * other.run <= other.rise * @run }

// The slopes that keep one quantity close to each point that has been left out of a line.
data Fan { low: Slope, high: Slope }
  where (low.run > 0 or low.rise < 0) and (high.run > 0 or high.rise > 0)

const any_slope = Fan { low: Slope { rise: -1, run: 0 }, high: Slope { rise: 1, run: 0 } }

// Returns the fan with the middle point left out too, or none if the line isn't in that fan.
fn Fan.without(self, quantity: Quantity, from: Point, middle: Point, to: Point) -> Fan? {
  require from.time < middle.time < to.time

  claim every point: Point {
    if result is some(fan) and (point == middle or @covers(quantity, from, point)) {
      fan.covers(quantity, from, point) and quantity.is_close(from, point, to)
    }
  }

  start = i128(quantity.at(from))
  (rise, run) = (quantity.at(middle) - start, middle.time - from.time)
  low = Slope { rise: rise - quantity.tolerance(middle), run }
  high = Slope { rise: rise + quantity.tolerance(middle), run }
  fan = Fan {
    low: if @low.at_most(low) { low } else { @low },
    high: if high.at_most(@high) { high } else { @high },
  }

  line = Slope { rise: quantity.at(to) - start, run: to.time - from.time }
  if not (fan.low.at_most(line) and line.at_most(fan.high)) { return none }

  // The new fan is inside both the old one and the middle point's, and the line is inside it.
  proof narrower_covers(self, fan, quantity, from)
  proof narrower_covers(Fan { low, high }, fan, quantity, from)
  proof narrower_covers(fan, Fan { low: line, high: line }, quantity, from)
  fan
}

// The line that ends at the newest event.
data Line { from: Point, fans: [Fan; 5] = [any_slope; 5] }

// Returns none unless the line can end at `to` in place of the middle point.
fn Line.without(self, middle: Point, to: Point) -> Line? {
  claim if result is some(line) { line.from == @from }
  claim every point: Point {
    if result is some(line) and (point == middle or (@covers(point) and point.time < middle.time)) {
      line.covers(point) and is_close(@from, point, to)
    }
  }

  if not (@from.time < middle.time < to.time) { return none }
  var fans = @fans
  for i, quantity in Quantity.all { fans[i] = try @fans[i].without(quantity, @from, middle, to) }
  Line { from: @from, fans }
}

pub type Thinner {
  pub readonly is_on: Bool,
  line: Line?,
  pub readonly events: List<Event> = [],
  pub readonly earlier: ProofOnly<Point?>,
  pub readonly polled: ProofOnly<List<Event>> = proof_only([]),
  pub readonly ranks: ProofOnly<List<Int>> = proof_only([]),
}
  claim is_thinning(@earlier, @polled, @events, @ranks)
  claim if not @is_on { @events == @polled }

  // The line begins at the point before the newest event, and covers those that it replaced.
  claim if @is_on {
    @line?.from == point_before(@earlier, @events, @events.size - 1)
  }
  claim every i in 0..@polled.size - 1 {
    if @is_on and @ranks[i] == @events.size - 1 and @polled[i] is :draw(point) {
      @line is some(line) and line.covers(point)
    }
  }

// last_point is the latest point of the stroke that's open, which the app already has. A thinner
// that's off keeps every event.
pub fn Thinner.new(is_on: Bool, last_point: Point?) -> Thinner {
  Thinner { is_on, line: last_point.map(from => Line { from }), earlier: proof_only(last_point) }
}

pub fn Thinner.is_empty(self) -> Bool { @events.is_empty() }

pub fn Thinner.add(edit self, event: Event) {
  claim @polled == old @polled + [event]
  claim @events == old @events + [event]
    or (@is_on and has_replaced_last(@events, old @events, event))
  claim @is_on == old @is_on and @earlier == old @earlier

  if @is_on and @events.last() is some(last) {
    if last is :draw(middle) and event is :draw(to) and @line?.without(middle, to) is some(longer) {
      @line = longer
      _ = @events.pop()
    } else if is_idle(last) and is_idle(event) {
      _ = @events.pop()
    } else {
      @line = if last is :begin(from) | :draw(from) { Line { from } } else { none }
    }
  }

  @polled = proof_only(@polled + [event])
  @ranks = proof_only(@ranks + [@events.size])
  @events.push(event)
}

pub fn Thinner.finish(take self) -> List<Event> {
  claim result == old @events and can_thin_to(old @earlier, old @polled, result)

  take @events
}

fn is_idle(event: Event) -> Bool { event is :no_brush | :hover(_) | :uncalibrated(_) }
