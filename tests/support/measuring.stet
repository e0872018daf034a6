// Measures a still brush, on a tablet of its own.

import /board { Coils }
import /brushscan { Calibration, Driver, Measurement }
import /simulator { Brush, Pose, Tablet }

pub fn measured(pose: Pose?, seed: Int = 0) -> Measurement {
  var tablet = Tablet(seed)
  if pose is some(held) { tablet.place(held) }
  with Coils = edit tablet { brushscan.measure() }
}

// Each brush is measured just above the paper, and then pressed firmly.
pub fn calibrations_of(brushes: [Brush]) -> List<Calibration> {
  brushes.map(brush => {
    pose = Pose { x: 141.0, y: 98.0, brush }
    Calibration(measured(Pose { ..pose, lift: 0.5 }), measured(Pose { ..pose, force: 1.0 }))
  })
}

pub fn driver_with(calibrations: [Calibration]) -> Driver {
  var driver = Driver()
  for calibration in calibrations { driver.calibrate(calibration) }
  driver
}
