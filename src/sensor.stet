// What a balance and a spectrometer have in common: a reading that trails the truth, with noise.
import random
import ./bench { Bench, Measure }
import ./units { Amount }

// After a step, the reading is within a thousandth of it once its settling time has passed.
const time_constants_to_settle = 7.0

// `pull` is the share of the gap from `level` to the truth that closes in each millisecond.
type Lag { level: F64, pull: F64 }

pub type Sensor {
  pub measure: Measure,
  // An error that the sensor adds to the truth, as a fault.
  pub offset: Int = 0,
  noise: Amount,
  // A sensor that takes no time to settle has none, so it keeps no reading that could go stale.
  lag: Lag?,
  zero: F64 = 0.0,
  rng: random.Rng,
}

// `noise` is a standard deviation. The sensor starts out settled.
pub fn Sensor.new(
  bench: Bench,
  measure: Measure,
  settle_ms: Amount,
  noise: Amount,
  take rng: random.Rng,
) -> Sensor {
  if settle_ms == 0 { return Sensor { measure, noise, lag: none, rng } }
  pull = 1.0 - (-time_constants_to_settle / F64(settle_ms)).exp()
  Sensor { measure, noise, lag: Lag { level: F64(bench.measure(measure)), pull }, rng }
}

fn Sensor.settled_level(self, bench: Bench) -> F64 { F64(bench.measure(@measure) + @offset) }

fn Sensor.level(self, bench: Bench) -> F64 { @lag?.level else @settled_level(bench) }

pub fn Sensor.tick(edit self, bench: Bench) {
  lag = @lag else return
  @lag = Lag { ..lag, level: lag.level + (@settled_level(bench) - lag.level) * lag.pull }
}

// Whether the reading has caught up with the truth, to within its noise or else 0.1 mg or 0.1 mAU.
pub fn Sensor.is_stable(self, bench: Bench) -> Bool {
  lag = @lag else return true
  finest = if @measure.dimension() is :mass { 100_000 } else { 100 }
  (@settled_level(bench) - lag.level).abs() <= F64(max(@noise, finest))
}

// Tares a balance or blanks a spectrometer, at once, even if it hasn't settled.
pub fn Sensor.set_zero(edit self, bench: Bench) { @zero = @level(bench) }

pub fn Sensor.read(edit self, bench: Bench) -> Int {
  reading = @level(bench) - @zero + F64(@noise) * @rng.normal()
  reading.round().to_int() else panic("measures, offsets and noise are all limited")
}
