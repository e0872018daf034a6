// A driver for a calligraphy tablet that can listen to one coil at a time.
//
// Provide board.Coils, as simulator.Tablet does, and call `poll` in a loop. Each call takes a few
// readings and returns one event. Positions are in micrometers, and times in microseconds.

pub module

must not panic

import ./board { BrushId }
import ./calibration
import ./ink { Inker }
import ./tracker { Tracker }

pub type Event = ink.Event
pub type Point = ink.Point
pub type Ending = ink.Ending
pub type Sighting = tracker.Sighting
pub type Tilt = tracker.Tilt
pub type Calibration = calibration.Calibration
pub type CalibrationError = calibration.CalibrationError
pub type Measurement = calibration.Measurement
pub type Pressure = calibration.Pressure

pub const full_pressure = calibration.full_pressure

// A driver can't be copied, since both copies would end the same stroke.
pub unique type Driver { tracker: Tracker, inker: Inker }

// No brush inks until it has been calibrated.
pub fn Driver.new() -> Driver { Driver { tracker: Tracker(), inker: Inker() } }

// Listens for about 55 ms to a brush that's within 3 mm of the paper. Measure it once at rest and
// once pressed firmly, and give the two to Calibration.new.
pub fn measure() -> Measurement fails CalibrationError uses board.Coils { calibration.measure() }

// Replaces any earlier calibration of the same brush, from the next poll on.
pub fn Driver.calibrate(edit self, calibration: Calibration) { @inker.calibrate(calibration) }

pub fn Driver.calibration_of(self, brush: BrushId) -> Calibration? { @inker.calibrations[brush] }

// Call this at least every 5 ms. After a longer gap, the brush counts as lost.
pub fn Driver.poll(edit self) -> Event uses board.Coils { @inker.next(@tracker.next()) }

// Returns the end of the stroke that's being drawn, if there is one. Call it after the last poll.
pub fn Driver.stop(edit self) -> Event? { @inker.stop() }

pub fn Driver.is_drawing(self) -> Bool { @inker.last_point is not none }

// Whether the driver knows where the brush is. If it doesn't, the next poll searches for it.
pub fn Driver.is_following(self) -> Bool { @tracker.is_following() }
