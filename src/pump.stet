// A pump's motor and counter. It knows nothing about its serial line, so it runs until it's told to
// stop or its dose is done.
import ./bench { Bench, Flow }
import ./units { Amount }

const ms_per_hour = 3_600_000

pub type Mode = idle | running | dosing(left: Amount)

// The share of what it counts that a pump really moves.
pub type Calibration = Int where 0 <= it <= 2 * units.whole_share

pub type Pump {
  pub readonly tube: Int,
  pub readonly max_rate: Amount,
  calibration: Calibration,
  pub readonly rate: Amount,
  pub readonly dose: Amount = 0,
  pub readonly mode: Mode = :idle,
  pub is_reversed: Bool = false,
  // What the pump believes it has moved, in either direction.
  pub counted: Int = 0,
  // Until this time the motor turns and counts, but moves nothing.
  pub jammed_until: Int = 0,
  // These carry the fractions of a picoliter from one millisecond to the next.
  rate_carry: Size = 0,
  calibration_carry: Size = 0,
}

// It starts out set to its top rate.
pub fn Pump.new(tube: Int, max_rate: Amount, calibration: Calibration = units.whole_share) -> Pump {
  Pump { tube, max_rate, calibration, rate: max_rate }
}

// Returns false for a rate that the pump can't do.
pub fn Pump.set_rate(edit self, rate: Int) -> Bool {
  if not (0 <= rate <= @max_rate) { return false }
  @rate = rate
  true
}

// Sets the volume for later doses, and not for one that's under way.
pub fn Pump.set_dose(edit self, dose: Int) -> Bool {
  @dose = Amount.of(dose) else return false
  true
}

pub fn Pump.run(edit self) { @mode = :running }

pub fn Pump.dispense(edit self) {
  claim @remaining() == @dose and @mode is not :running

  @mode = if @dose > 0 { :dosing(@dose) } else { :idle }
}

pub fn Pump.stop(edit self) { @mode = :idle }

pub fn Pump.is_running(self) -> Bool { @mode is not :idle }

pub fn Pump.remaining(self) -> Int {
  if @mode is :dosing(left) { left } else { 0 }
}

pub fn Pump.is_moving_liquid(self, bench: Bench) -> Bool {
  @is_running() and @rate > 0 and bench.can_flow(@tube, @is_reversed)
}

// Turns the motor for a millisecond, and returns the volume that it counted.
fn Pump.turn(edit self) -> Amount {
  claim @counted == old @counted + result
  claim if old @mode is :idle { result == 0 }

  // A dose is never exceeded, and isn't over until all of it has been counted.
  claim if old @mode is :dosing(left) { result + @remaining() == left and @mode is not :running }

  if @mode is :idle { return 0 }
  due = @rate + @rate_carry
  @rate_carry = due % ms_per_hour
  var volume = due / ms_per_hour
  if @mode is :dosing(left) {
    volume = min(volume, left)
    @mode = if volume < left { :dosing(left - volume) } else { :idle }
  }

  @counted += volume
  volume
}

// Runs for a millisecond. Returns none if the pump moved neither liquid nor air.
pub fn Pump.tick(edit self, edit bench: Bench, now: Int) -> Flow? {
  claim bench.contents.supplied() == (old bench).contents.supplied()

  counted = @turn()
  if now < @jammed_until { return none }
  due = counted * @calibration + @calibration_carry
  @calibration_carry = due % units.whole_share
  volume = due / units.whole_share
  if volume == 0 { none } else { bench.drive(@tube, volume, @is_reversed) }
}
