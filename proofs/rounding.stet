// Why the margin of doubt is enough. If a forecast is within a millionth of the exact formula, each
// answer that's taken from it is the exact formula's.

part of simulator

spec fn is_forecast_of(units: F64, exact: F64) -> Bool {
  (units - 65_536.0 * exact).abs() <= 0.065_536
}

proof fn rounding_is_exact(units: F64, exact: F64, low: i16, high: i16) {
  require low <= high, exact.abs() <= 1e12, (units - 65_536.0 * exact).abs() <= 14.0

  claim if rounded(units, low, high) is some(n) { n == exact.round().to_int_clamped(low, high) }

  n = rounded(units, low, high) else return
  whole = units.to_int_clamped(Int(low) * unit, Int(high) * unit)

  // An answer that isn't in doubt is at least 16 units from rounding the other way.
  prove 65_536 * n - 32_752 <= whole <= 65_536 * n + 32_751
  rounds_to_nearest(exact, i16(n), low, high)
}

proof fn rounds_to_nearest(exact: F64, n: i16, low: i16, high: i16) {
  require low <= n <= high, exact.abs() <= 1e12
  require n == low or exact > F64(n) - 0.499_99, n == high or exact < F64(n) + 0.499_99

  claim n == exact.round().to_int_clamped(low, high)

  nearest = exact.round()
  prove if n > low { nearest > F64(n) - 1.0 }
  prove if n < high { nearest < F64(n) + 1.0 }
}

pub proof fn faintness_is_exact(signal: F64, clean: F64) {
  require clean.abs() <= 1e6, is_forecast_of(signal, clean)

  claim if is_surely_readable(signal.abs()) { clean.abs() >= faintest_readable }
  claim if is_surely_garbled(signal.abs()) { clean.abs() < faintest_readable }
}

pub proof fn signal_is_exact(signal: F64, clean: F64, noise: F64, hiss: F64) {
  require clean.abs() <= 1e6, noise.abs() < 1e9, hiss.abs() <= 100.0, is_forecast_of(signal, clean)

  claim if foreseen_signal(signal, signal_noise_of(noise), hiss) is some(n) {
    n == signal_of(clean + noise * hiss)
  }

  rounding_is_exact(
    hiss.mul_add(signal_noise_of(noise), signal),
    clean + noise * hiss,
    -32_768,
    32_767,
  )
}

pub proof fn phase_is_exact(
  signal: F64,
  clean: F64,
  phase: F64,
  steady: F64,
  noise: F64,
  wobble: F64,
) {
  require 50.0 <= clean.abs() <= 1e6, -2_049.0 <= steady <= 6_145.0
  require noise.abs() < 1e9, wobble.abs() <= 100.0
  require is_forecast_of(signal, clean), is_forecast_of(phase, steady)

  claim if foreseen_phase(phase, signal.abs(), phase_noise_of(noise), wobble) is some(n) {
    n == jittered(steady, clean, noise, wobble)
  }

  jitter = noise * phase_jitter / clean.abs() * wobble
  units = (phase_noise_of(noise) / signal.abs()).mul_add(wobble, phase)
  prove (signal.abs() - 65_536.0 * clean.abs()).abs() <= 0.065_6
  jitter_is_near(noise * phase_jitter, signal.abs(), clean.abs(), wobble, phase)
  if jitter > 7_000.0 {
    prove units >= 65_536.0 * 4_500.0 and steady + jitter >= 4_500.0
  } else if jitter < -7_000.0 {
    prove units <= -65_536.0 and steady + jitter <= -1.0
  } else {
    errors_add(units, phase, steady, jitter)
    rounding_is_exact(units, steady + jitter, 0, 4095)
  }
}

// The jitter is divided by the signal, so a faint one's error grows with it. But a jitter of over
// 7,000 puts both phases past the same end of the scale.
proof fn jitter_is_near(noise: F64, strength: F64, clean: F64, wobble: F64, phase: F64) {
  require 50.0 <= clean <= 1e6, (strength - 65_536.0 * clean).abs() <= 0.065_6
  require noise.abs() <= 1e13, wobble.abs() <= 100.0, phase.abs() <= 5e8

  spec jitter = noise / clean * wobble
  spec foreseen = (noise * 65_536.0 * 65_536.0 / strength).mul_add(wobble, phase) - phase
  claim if jitter.abs() <= 7_000.0 { (foreseen - 65_536.0 * jitter).abs() <= 11.0 } by {
    cases noise >= 0.0
    cases wobble >= 0.0
  }

  claim if jitter > 7_000.0 { foreseen >= 4.5e8 }
  claim if jitter < -7_000.0 { foreseen <= -4.5e8 }
}

proof fn errors_add(units: F64, phase: F64, steady: F64, jitter: F64) {
  require jitter.abs() <= 7_000.0, steady.abs() <= 6_145.0, is_forecast_of(phase, steady)
  require (units - phase - 65_536.0 * jitter).abs() <= 11.0

  claim (units - 65_536.0 * (steady + jitter)).abs() <= 14.0
}
