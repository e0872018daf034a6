// What it means to thin events, and why the fans keep every point that's left out close.

part of thinning

// Whether the kept events are the polled ones, in order, less only some that may go. For each
// polled event, `ranks` has how many were kept before it. `earlier` is the last point that the app
// had.
spec fn is_thinning(earlier: Point?, polled: [Event], kept: [Event], ranks: [Int]) -> Bool {
  ranks.size == polled.size and (ranks.first() else kept.size) == 0 and every i in 0..polled.size {
    (rank, next) = (ranks[i], ranks.get(i + 1) else kept.size)
    0 <= rank < kept.size
      and if next == rank {
        may_go(point_before(earlier, kept, rank), polled[i], kept[rank])
      } else {
        next == rank + 1 and polled[i] == kept[rank]
      }
  }
}

// The same, for some ranks or other. They're in a spec record so that there can be any number.
pub spec fn can_thin_to(earlier: Point?, polled: [Event], kept: [Event]) -> Bool {
  any ranking: Ranking { ranking.thins(earlier, polled, kept) }
}

spec data Ranking { ranks: List<Int> }

spec fn Ranking.thins(self, earlier: Point?, polled: [Event], kept: [Event]) -> Bool {
  is_thinning(earlier, polled, kept, @ranks)
}

// The latest point of the stroke that's open just before this index, if there is one.
pub spec fn point_before(earlier: Point?, events: [Event], index: Int) -> Point? {
  previous = events.get(index - 1) else return earlier
  if previous is :begin(point) | :draw(point) { point } else { none }
}

// Whether the event has taken the place of the last one, which was of the same kind.
pub spec fn has_replaced_last(events: [Event], before: [Event], event: Event) -> Bool {
  before.last() is some(last)
    and events == before[..before.size - 1] + [event]
    and if event is :draw(_) { last is :draw(_) } else { is_idle(event) and is_idle(last) }
}

// Whether an event may be left out, given the point that's kept before it and the event after it.
spec fn may_go(before: Point?, event: Event, after: Event) -> Bool {
  match event {
    :begin(_) | :end(_) => false
    :draw(point) => before is some(from) and after is :draw(to) and is_close(from, point, to)
    :no_brush | :hover(_) | :uncalibrated(_) => after is :no_brush | :hover(_) | :uncalibrated(_)
  }
}

spec fn is_close(from: Point, point: Point, to: Point) -> Bool {
  (gone, whole) = (point.time - from.time, to.time - from.time)
  0 < gone < whole
    and miss(from.position.x, point.position.x, to.position.x, gone, whole) <= 100 * whole
    and miss(from.position.y, point.position.y, to.position.y, gone, whole) <= 100 * whole
    and miss(from.tilt.x, point.tilt.x, to.tilt.x, gone, whole) <= 2 * whole
    and miss(from.tilt.y, point.tilt.y, to.tilt.y, gone, whole) <= 2 * whole
    and miss(from.pressure, point.pressure, to.pressure, gone, whole)
      <= (20 + point.pressure / 50) * whole
}

// How far a value is from the straight blend of the two ends, times the whole time.
spec fn miss(from: Int, value: Int, to: Int, gone: Int, whole: Int) -> Int {
  ((value - from) * whole - (to - from) * gone).abs()
}

// Whether every slope of the fan passes close to the point.
spec fn Fan.covers(self, quantity: Quantity, from: Point, point: Point) -> Bool {
  (rise, run) = (quantity.at(point) - quantity.at(from), point.time - from.time)
  run > 0
    and @low.run > 0
    and @high.run > 0
    and (rise - quantity.tolerance(point)) * @low.run <= @low.rise * run
    and @high.rise * run <= (rise + quantity.tolerance(point)) * @high.run
}

spec fn Line.covers(self, point: Point) -> Bool {
  every i in 0..5 { @fans[i].covers(Quantity.all[i], @from, point) }
}

spec fn Quantity.is_close(self, from: Point, point: Point, to: Point) -> Bool {
  (gone, whole) = (point.time - from.time, to.time - from.time)
  miss(@at(from), @at(point), @at(to), gone, whole) <= @tolerance(point) * whole
}

// A fan covers whatever a wider one does.
proof fn narrower_covers(wide: Fan, narrow: Fan, quantity: Quantity, from: Point) {
  require narrow.low.run > 0, narrow.high.run > 0
  require wide.low.at_most(narrow.low), narrow.high.at_most(wide.high)

  claim every point: Point {
    if wide.covers(quantity, from, point) { narrow.covers(quantity, from, point) }
  }
}
