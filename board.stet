// The tablet's hardware: its size, its coils, and the port through which the driver hears them.
//
// Two banks of long, narrow coils are buried under the paper. The columns tell x and the rows tell
// y. A resonator in the brush's shaft, a little above the tip, rings in the coils that are near it.

pub module

// Lengths are in micrometers, from the top left corner of the drawing area.
pub const width = 280_000
pub const height = 200_000
pub const coil_pitch = 5_000
pub const first_coil_place = -coil_pitch / 2
pub const coil_depth = 2_000  // below the paper
pub const tip_to_resonator = 5_000

// How long one reading takes, in microseconds.
pub const reading_time = 50

// The tablet's own clock runs for two thousand years, and then stops.
pub const end_of_time = 1 << 56
pub type Microseconds = Int where 0 <= it <= end_of_time

// When a wait of this many microseconds is over, or the end of time if that comes first.
internal inline fn after(time: Microseconds, wait: Int) -> Microseconds {
  require wait >= 0

  time + min(wait, end_of_time - time)
}

pub type BrushId = u8

// Pressing a brush detunes its resonator, which raises the phase. How far depends on the brush.
pub type Phase = Int where 0 <= it <= 4095

// Each bank's first and last coils are half a pitch outside the drawing area, under the frame.
pub table Bank | length: Int | last_coil: Int {
  columns      | width       | width / coil_pitch + 1
  rows         | height      | height / coil_pitch + 1
}

pub data Coil { bank: Bank, index: Int } where 0 <= index <= bank.last_coil

pub fn Coil.place(self) -> F64 { F64(first_coil_place + @index * coil_pitch) }

// The frame cuts into the first and last coil of each bank, so they hear less than the others.
pub fn Coil.gain(self) -> F64 {
  if @is_under_frame() { 0.75 } else { 1.0 }
}

internal fn Coil.is_under_frame(self) -> Bool { @index == 0 or @index == @bank.last_coil }

// The phase and the brush's number ride on the signal, so they mean nothing if it's faint.
pub data Reading { signal: i16, phase: Phase, brush: BrushId }

pub port Coils {
  now() -> Microseconds

  // The tablet has one amplifier, so it hears one coil at a time, for reading_time.
  listen(coil: Coil) -> Reading
}

// Only frames that rest need this. It's apart from Coils, so that a provider may do without it.
pub port Timer {
  // Lets this long pass on the clock of Coils, with no readings.
  wait(duration: Microseconds)
}

// A place on the drawing area. No value of this type is outside the tablet.
pub data Position { x: Int, y: Int } where 0 <= x <= width and 0 <= y <= height
