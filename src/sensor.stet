// What a balance and a spectrometer have in common: a reading that trails the truth, with noise.
import random
import ./bench { Bench, Measure }
import ./units { Amount }

// After a step, the reading is within a thousandth of it once its settling time has passed.
const time_constants_to_settle = 7.0

pub type Sensor {
  pub measure: Measure,
  // An error that the sensor adds to the truth, as a fault.
  pub offset: Int = 0,
  noise: Amount,
  // The share of the gap to the truth that closes in each millisecond.
  pull: F64,
  level: F64,
  zero: F64 = 0.0,
  rng: random.Rng,
}

// `noise` is a standard deviation. The sensor starts out settled.
pub fn Sensor.new(
  bench: Bench,
  measure: Measure,
  settle_ms: Amount,
  noise: Amount,
  take rng: random.Rng,
) -> Sensor {
  pull = if settle_ms == 0 { 1.0 } else { 1.0 - (-time_constants_to_settle / F64(settle_ms)).exp() }
  Sensor { measure, noise, pull, level: F64(bench.measure(measure)), rng }
}

fn Sensor.gap(self, bench: Bench) -> F64 { F64(bench.measure(@measure) + @offset) - @level }

pub fn Sensor.tick(edit self, bench: Bench) { @level += @gap(bench) * @pull }

// Whether the reading has caught up with the truth, to within its noise or else 0.1 mg or 0.1 mAU.
pub fn Sensor.is_stable(self, bench: Bench) -> Bool {
  finest = if @measure.dimension() is :mass { 100_000 } else { 100 }
  @gap(bench).abs() <= F64(max(@noise, finest))
}

// Tares a balance or blanks a spectrometer, at once, even if it hasn't settled.
pub fn Sensor.set_zero(edit self) { @zero = @level }

pub fn Sensor.read(edit self) -> Int {
  reading = @level - @zero + F64(@noise) * @rng.normal()
  reading.round().to_int() else panic("measures, offsets and noise are all limited")
}
