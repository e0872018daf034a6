// A tablet on a computer that's at times busy with something else, in the middle of a poll.

import /board { Coil, Coils, Microseconds, Reading, Timer }
import /simulator { Tablet }

// The delay passes just before the first reading that would begin at or after the time.
pub data HoldUp { time: Duration, delay: Duration }

// The readings are how many the tablet had taken by then.
pub data Rest { began: Int, duration: Int, readings: Int }

pub data Busy {
  tablet: Tablet,

  // Those that are still to come, in order.
  hold_ups: List<HoldUp> = [],

  // If there are any of these, they take turns after each rest, and are timed from its end.
  after_rests: List<HoldUp> = [],

  // How much longer each rest lasts than the driver asked.
  oversleep: Duration = 0s,

  // The rests that the driver has asked for.
  rests: List<Rest> = [],
}

pub Busy is Coils {
  fn now(self) -> Microseconds { @tablet.time }

  fn listen(edit self, coil: Coil) -> Reading {
    if @hold_ups.first() is some(next) and next.time <= @tablet.time * 1us {
      @tablet.stall(@hold_ups.remove(0).delay)
    }

    with Coils = edit @tablet { Coils.listen(coil) }
  }
}

pub Busy is Timer {
  fn wait(edit self, duration: Microseconds) {
    @rests.push(Rest { began: @tablet.time, duration, readings: @tablet.reading_count })
    with Timer = edit @tablet { Timer.wait(duration) }
    @tablet.stall(@oversleep)
    if not @after_rests.is_empty() { @hold_up_soon(@after_rests[@rests.size % @after_rests.size]) }
  }
}

// Makes this the only hold-up to come. Its time is counted from now.
pub fn Busy.hold_up_soon(edit self, hold_up: HoldUp) {
  @hold_ups = [HoldUp { ..hold_up, time: @tablet.time * 1us + hold_up.time }]
}
