// Which outer coils a wide look reads on a bank, and in what order. There's a far one, and a near
// one that's next to the inner coils.

part of window

// A side of the inner coils, in the order of the bank.
type Side = before | after

// How many coils out from the inner ones each is.
const near_steps = 1
const far_steps = 3
const far_steps_at_edge = 5

// Returns the far outer coil and the near one.
inline fn Aim.outer_coils(self, known: Estimate, fit: Fit) -> (Coil, Coil) {
  if @room(:before) == 0 { return @outer_at_edge(:after) }
  if @room(:after) == 0 { return @outer_at_edge(:before) }
  match fit {
    :first_fit => @outer_in_first_fit()
    :refit(lift) => @outer_in_refit(known, lift)
  }
}

// At an edge, both have to be on one side, and there they're best far apart.
inline fn Aim.outer_at_edge(self, inward: Side) -> (Coil, Coil) {
  (@coil_out(inward, far_steps_at_edge), @coil_out(inward, near_steps))
}

// In a first look, the peak may be half a pitch before the inner coils, and the second look would
// take any error for speed. So both are on that side.
inline fn Aim.outer_in_first_fit(self) -> (Coil, Coil) {
  (@coil_out(:before, min(far_steps, @room(:before))), @coil_out(:before, near_steps))
}

// A speed that the fit doesn't know of moves the peak least if they're on opposite sides. But the
// near one joins the far one if a brush that's near the paper leans out over that side.
inline fn Aim.outer_in_refit(self, known: Estimate, lift: F64) -> (Coil, Coil) {
  (far_side, other_side) = if @room(:after) >= far_steps {
    (Side.after, Side.before)
  } else {
    (Side.before, Side.after)
  }

  near_side = if lift < near_paper and @leans_over(far_side, known) { far_side } else { other_side }
  (@coil_out(far_side, far_steps), @coil_out(near_side, near_steps))
}

// If a brush lands and sets off during a look, its bell is fitted badly even where its peak is
// short of the inner coil on its handle's side, by up to this share of the distance from the peak
// to the resonator.
const jolt_allowance = 0.5

inline fn Aim.leans_over(self, side: Side, known: Estimate) -> Bool {
  place = @expected + jolt_allowance * known.peak_to_resonator(@first.bank)
  match side {
    :before => place < @first.place()
    :after => place > @second.place()
  }
}

// How many coils the bank has on this side.
inline fn Aim.room(self, side: Side) -> Int {
  match side {
    :before => @first.index
    :after => @second.bank.last_coil - @second.index
  }
}

inline fn Aim.coil_out(self, side: Side, steps: Int) -> Coil {
  match side {
    :before => Coil { ..@first, index: @first.index - steps }
    :after => Coil { ..@second, index: @second.index + steps }
  }
}

// A brush moves and sinks from one reading to the next. That can move the tip by up to 0.6 mm,
// unless the three neighboring coils are read in a row. So the inner coils are read backward if the
// near outer one comes after them in the bank.
inline fn Aim.is_backward_after(self, outer: Coil) -> Bool { outer.index > @second.index }

inline fn Aim.direction_after(self, outer: Coil) -> F64 {
  if @is_backward_after(outer) { -1.0 } else { 1.0 }
}

// The readings of a wide window's first and second inner coils.
inline fn Aim.listen_after(self, outer: Coil) -> (Reading, Reading) {
  if not @is_backward_after(outer) { return (Coils.listen(@first), Coils.listen(@second)) }
  second = Coils.listen(@second)
  (Coils.listen(@first), second)
}
