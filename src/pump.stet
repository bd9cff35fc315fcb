// A pump's motor and counter. It knows nothing about its serial line, so it runs until it's told to
// stop or its dose is done.
import ./bench { Bench, Flow, Layout, Levels }
import ./units { Amount }

const ms_per_hour = 3_600_000

pub type Mode = idle | running | dosing(left: Amount)

// The share of what it counts that a pump really moves.
pub type Calibration = Int where 0 <= it <= 2 * units.whole_share

pub type Pump {
  pub readonly tube: Int,
  pub readonly max_rate: Amount,
  calibration: Calibration,
  pub readonly rate: Amount,
  pub readonly dose: Amount = 0,
  pub readonly mode: Mode = :idle,
  pub is_reversed: Bool = false,
  // What the pump believes it has moved, in either direction.
  pub counted: Int = 0,
  // Until this time the motor turns and counts, but moves nothing.
  pub jammed_until: Int = 0,
  // These carry the fractions of a picoliter from one millisecond to the next.
  rate_carry: Size = 0,
  calibration_carry: Size = 0,
}
  claim @rate_carry < ms_per_hour and @calibration_carry < units.whole_share

// It starts out set to its top rate.
pub fn Pump.new(tube: Int, max_rate: Amount, calibration: Calibration = units.whole_share) -> Pump {
  Pump { tube, max_rate, calibration, rate: max_rate }
}

// Returns false for a rate that the pump can't do.
pub fn Pump.set_rate(edit self, rate: Int) -> Bool {
  if not (0 <= rate <= @max_rate) { return false }
  @rate = rate
  true
}

// Sets the volume for later doses, and not for one that's under way.
pub fn Pump.set_dose(edit self, dose: Int) -> Bool {
  @dose = Amount.of(dose) else return false
  true
}

pub fn Pump.run(edit self) { @mode = :running }

pub fn Pump.dispense(edit self) {
  claim @remaining() == @dose and @mode is not :running

  @mode = if @dose > 0 { :dosing(@dose) } else { :idle }
}

pub fn Pump.stop(edit self) { @mode = :idle }

pub fn Pump.is_running(self) -> Bool { @mode is not :idle }

// A slow pump is driving even between its strokes, which may be many milliseconds apart.
pub fn Pump.is_driving(self, now: Int) -> Bool {
  @is_running() and @rate > 0 and now >= @jammed_until
}

pub fn Pump.remaining(self) -> Int {
  if @mode is :dosing(left) { left } else { 0 }
}

pub fn Pump.is_moving_liquid(self, bench: Bench) -> Bool {
  // A pump that's said to be at rest really would leave the liquid where it is.
  claim result or every now: Int { @pumped(bench.layout, bench.levels(), now) == bench.levels() }

  @is_running() and @rate > 0 and bench.can_flow(@tube, @is_reversed)
}

// What the motor will count in the next millisecond. These specs write their numbers out, so that a
// slip in a constant can't change them too.
pub spec fn Pump.next_count(self) -> Int {
  due = (@rate + @rate_carry) / 3_600_000
  match @mode {
    :idle => 0
    :running => due
    :dosing(left) => min(due, left)
  }
}

// What the pump will really drive through its tube in the next millisecond.
pub spec fn Pump.next_stroke(self, now: Int) -> Int {
  if now < @jammed_until { return 0 }
  (@next_count() * @calibration + @calibration_carry) / 1_000_000_000
}

// The levels after that stroke.
pub spec fn Pump.pumped(self, layout: Layout, levels: Levels, now: Int) -> Levels {
  layout.driven(levels, @tube, @next_stroke(now), @is_reversed)
}

// Whether this is the pump `was`, after `ms` milliseconds in which it was given no command. It has
// counted its rate for all of that time, or else the whole of its dose.
pub spec fn Pump.has_run(self, was: Pump, ms: Int) -> Bool {
  counted = @counted - was.counted
  is_on_pace = counted * 3_600_000 + @rate_carry == was.rate * ms + was.rate_carry
  is_set_alike = @tube == was.tube
    and @rate == was.rate
    and @is_reversed == was.is_reversed
    and @calibration == was.calibration
  is_set_alike and match was.mode {
    :idle => @mode is :idle and counted == 0
    :running => @mode is :running and is_on_pace
    :dosing(dose) => match @mode {
      :idle => counted == dose and dose * 3_600_000 <= was.rate * ms + was.rate_carry
      :running => false
      :dosing(left) => counted + left == dose and is_on_pace
    }
  }
}

// Turns the motor for a millisecond, and returns the volume that it counted.
fn Pump.turn(edit self) -> Amount {
  claim @counted == old @counted + result
  claim result == (old self).next_count() and @has_run(old self, 1)

  // A dose is never exceeded, and isn't over until all of it has been counted.
  claim if old @mode is :dosing(left) { result + @remaining() == left and @mode is not :running }

  if @mode is :idle { return 0 }
  due = @rate + @rate_carry
  @rate_carry = due % ms_per_hour
  var volume = due / ms_per_hour
  if @mode is :dosing(left) {
    volume = min(volume, left)
    @mode = if volume < left { :dosing(left - volume) } else { :idle }
  }

  @counted += volume
  volume
}

// Runs for a millisecond. Returns none if the pump moved neither liquid nor air.
pub fn Pump.tick(edit self, edit bench: Bench, now: Int) -> Flow? {
  claim bench.layout == (old bench).layout
  claim @has_run(old self, 1) and @counted == old @counted + (old self).next_count()
  claim bench.levels() == (old self).pumped(bench.layout, (old bench).levels(), now)

  // Unless it's jammed, it drives its share of all that it counts, and no fraction is lost.
  claim if now >= old @jammed_until {
    (old self).next_stroke(now) * units.whole_share + @calibration_carry
      == (@counted - old @counted) * @calibration + old @calibration_carry
  }

  // So what a sound pump counts is just what leaves its source, until that's dry.
  claim if now >= old @jammed_until and @calibration == units.whole_share {
    every source in 1..bench.layout.places.size {
      if bench.layout.draws_off(@tube, @is_reversed, source) {
        bench.contents.volume_at(source)
          == max((old bench).contents.volume_at(source) - (@counted - old @counted), 0)
      }
    }
  }

  counted = @turn()
  if now < @jammed_until { return none }
  due = counted * @calibration + @calibration_carry
  @calibration_carry = due % units.whole_share
  volume = due / units.whole_share
  if volume == 0 { none } else { bench.drive(@tube, volume, @is_reversed) }
}
