// A number for each bank of coils, so that one vector instruction does the work of both axes. Each
// lane gets exactly the answer that it would by itself.

pub data Pair { lanes: [F64; 2] }

pub Pair is vector

pub inline fn pair(x: F64, y: F64) -> Pair { Pair { lanes: [x, y] } }

pub inline fn both(value: F64) -> Pair { Pair { lanes: [value; 2] } }

pub inline fn Pair.x(self) -> F64 { @lanes[0] }

pub inline fn Pair.y(self) -> F64 { @lanes[1] }

inline fn by_lane(f: fn(Lane) -> F64) -> Pair {
  var lanes = [0.0; 2]
  for lane in 0..2 { lanes[lane] = f(lane) }
  Pair { lanes }
}

type Lane = Int where 0 <= it < 2

pub inline fn Pair.times(self, other: Pair) -> Pair { by_lane(k => @lanes[k] * other.lanes[k]) }

pub inline fn Pair.over(self, other: Pair) -> Pair { by_lane(k => @lanes[k] / other.lanes[k]) }

pub inline fn Pair.sqrt(self) -> Pair { by_lane(k => @lanes[k].sqrt()) }

pub inline fn Pair.abs(self) -> Pair { by_lane(k => @lanes[k].abs()) }

pub inline fn Pair.larger(self, other: Pair) -> Pair {
  by_lane(k => larger(@lanes[k], other.lanes[k]))
}

// One instruction, where `max` takes several to allow for a NaN.
pub inline fn larger(a: F64, b: F64) -> F64 {
  if a > b { a } else { b }
}

// Whether something is true of each lane. Several of these are joined and then tested once.
pub data Mask { lanes: [u64; 2] }

inline fn mask(f: fn(Lane) -> Bool) -> Mask {
  var lanes = [u64(0); 2]
  for lane in 0..2 {
    lanes[lane] = if f(lane) { u64.max_value() } else { 0 }
  }

  Mask { lanes }
}

pub inline fn Pair.below(self, other: Pair) -> Mask { mask(k => @lanes[k] < other.lanes[k]) }

pub inline fn Pair.at_most(self, other: Pair) -> Mask { mask(k => @lanes[k] <= other.lanes[k]) }

pub inline fn Mask.also(self, other: Mask) -> Mask {
  var lanes = [u64(0); 2]
  for lane in 0..2 { lanes[lane] = @lanes[lane] & other.lanes[lane] }
  Mask { lanes }
}

pub inline fn Mask.or_else(self, other: Mask) -> Mask {
  var lanes = [u64(0); 2]
  for lane in 0..2 { lanes[lane] = @lanes[lane] | other.lanes[lane] }
  Mask { lanes }
}

pub inline fn Mask.holds(self) -> Bool { (@lanes[0] & @lanes[1]) != 0 }
