// Each lane of the tuned bell has the very bits of the plain one, whatever the samples.

import /bell { Bell, Sample }
import /pair { Pair }
import /tests/plain/bell as plain

pub type Lane = Int where 0 <= it < 2

fn sample_in(sample: Sample, k: Lane) -> plain.Sample {
  plain.Sample { place: sample.place.lanes[k], signal: sample.signal.lanes[k] }
}

fn bell_in(tuned: Bell, k: Lane) -> plain.Bell {
  Bell { center, height, slope, scale, .. } = tuned
  plain.Bell {
    center: center.lanes[k],
    height: height.lanes[k],
    slope: slope.lanes[k],
    scale: scale.lanes[k],
  }
}

// Whether the lean and the offset that a bell keeps are those of its shape.
spec fn is_up_to_date(tuned: Bell) -> Bool {
  identical(tuned, Bell(tuned.center, tuned.height, tuned.slope, tuned.scale))
}

fn slid(take tuned: Bell, start: Pair, a: Sample, b: Sample) -> Bell {
  weighing = tuned.slide_to(start, a, b)
  tuned.rescale(weighing)
  tuned
}

pub proof fn fitting_is_the_same(a: Sample, b: Sample, c: Sample, d: Sample, k: Lane) {
  spec model = plain.fit(sample_in(a, k), sample_in(b, k), sample_in(c, k), sample_in(d, k))
  claim identical(bell_in(bell.fit(a, b, c, d), k), model)
  claim is_up_to_date(bell.fit(a, b, c, d))
}

pub proof fn sliding_is_the_same(tuned: Bell, start: Pair, a: Sample, b: Sample, k: Lane) {
  spec guess = plain.Bell { ..bell_in(tuned, k), center: start.lanes[k] }
  claim identical(
    bell_in(slid(tuned, start, a, b), k),
    guess.slide_to(sample_in(a, k), sample_in(b, k)),
  )
  claim if is_up_to_date(tuned) { is_up_to_date(slid(tuned, start, a, b)) }

  a_step_is_the_same(tuned, start, a, b, k)
  a_step_is_the_same(tuned, tuned.nearer(start, a, b), a, b, k)
}

proof fn a_step_is_the_same(tuned: Bell, center: Pair, a: Sample, b: Sample, k: Lane) {
  spec model = bell_in(tuned, k).nearer(center.lanes[k], sample_in(a, k), sample_in(b, k))
  claim identical(tuned.nearer(center, a, b).lanes[k], model)
}

pub proof fn lowering_is_the_same(tuned: Bell, drop: Pair, k: Lane) {
  claim identical(bell_in(tuned.lowered(drop), k), bell_in(tuned, k).lowered(drop.lanes[k]))
  claim is_up_to_date(tuned.lowered(drop))
}

pub proof fn the_curve_is_the_same(tuned: Bell, place: Pair, k: Lane) {
  require is_up_to_date(tuned)

  spec model = bell_in(tuned, k)
  claim identical(tuned.peak().lanes[k], model.peak())
  claim identical(tuned.peak_signal().lanes[k], model.peak_signal())
  claim identical(tuned.signal_at(place).lanes[k], model.signal_at(place.lanes[k]))
}
