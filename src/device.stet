// What each kind of instrument can do and report, whatever command set it speaks.
import ./bench { Bench }
import ./pump { Pump }
import ./sensor { Sensor }
import ./units { Dimension }

pub type Kind = pump | balance | spectrometer
pub type Device = pump(Pump) | balance(Sensor) | spectrometer(Sensor)

pub table Verb | kind: Kind {
  run          | :pump
  dispense     | :pump
  stop         | :pump
  forward      | :pump
  reverse      | :pump
  clear        | :pump
  tare         | :balance
  blank        | :spectrometer
}

pub table Number | kind: Kind    | dimension: Dimension | is_settable: Bool {
  rate           | :pump         | :flow                | true
  dose           | :pump         | :volume              | true
  pumped         | :pump         | :volume              | false
  remaining      | :pump         | :volume              | false
  weight         | :balance      | :mass                | false
  wavelength     | :spectrometer | :wavelength          | true
  absorbance     | :spectrometer | :absorbance          | false
}

pub type Flag = running | reversed | stable

// What a command can wait for.
pub table awaited_state(kind: Kind) -> Str {
  :pump                     => "idle"
  :balance or :spectrometer => "stable"
}

pub table has_flag(kind: Kind, flag: Flag) -> Bool {
  :pump                     | :running or :reversed => true
  :balance or :spectrometer | :stable               => true
  _                         | _                     => false
}

// A spectrometer covers 190 to 1,100 nm.
pub const min_wavelength = 190_000
pub const max_wavelength = 1_100_000

pub fn Device.kind(self) -> Kind {
  match self {
    :pump(_) => :pump
    :balance(_) => :balance
    :spectrometer(_) => :spectrometer
  }
}

// A command set is checked against its kind of instrument as it's read.
const wrong_kind = "a command set only names what its kind of instrument has"

pub fn Device.obey(edit self, verb: Verb, bench: Bench) {
  match edit self {
    :pump(pump) => match verb {
      :run => pump.run()
      :dispense => pump.dispense()
      :stop => pump.stop()
      :forward => pump.is_reversed = false
      :reverse => pump.is_reversed = true
      :clear => pump.counted = 0
      :tare | :blank => panic(wrong_kind)
    }
    :balance(sensor) | :spectrometer(sensor) => {
      if verb is not :tare | :blank { panic(wrong_kind) }
      sensor.set_zero(bench)
    }
  }
}

// Returns false if the value is out of the instrument's range.
pub fn Device.set(edit self, number: Number, value: Int) -> Bool {
  match edit self {
    :pump(pump) if number is :rate => pump.set_rate(value)
    :pump(pump) if number is :dose => pump.set_dose(value)
    :spectrometer(sensor) if number is :wavelength => {
      if not (min_wavelength <= value <= max_wavelength) { return false }
      :absorbance(place, _) = sensor.measure else panic("a spectrometer measures absorbance")
      sensor.measure = :absorbance(place, value)
      true
    }
    else => panic(wrong_kind)
  }
}

// This edits the device because a reading draws its noise.
pub fn Device.read(edit self, number: Number, bench: Bench) -> Int {
  claim old self is not :pump(_) or identical(self, old self)

  match edit self {
    :pump(pump) => match number {
      :rate => pump.rate
      :dose => pump.dose
      :pumped => pump.counted
      :remaining => pump.remaining()
      :weight | :wavelength | :absorbance => panic(wrong_kind)
    }
    :balance(sensor) | :spectrometer(sensor) => match (number, sensor.measure) {
      (:weight | :absorbance, _) => sensor.read(bench)
      (:wavelength, :absorbance(_, wavelength)) => wavelength
      else => panic(wrong_kind)
    }
  }
}

pub fn Device.shows(self, flag: Flag, bench: Bench) -> Bool {
  match self {
    :pump(pump) if flag is :running => pump.is_running()
    :pump(pump) if flag is :reversed => pump.is_reversed
    :balance(sensor) | :spectrometer(sensor) if flag is :stable => sensor.is_stable(bench)
    else => panic(wrong_kind)
  }
}

pub fn Device.is_in_awaited_state(self, bench: Bench) -> Bool {
  match self {
    :pump(pump) => not pump.is_running()
    :balance(sensor) | :spectrometer(sensor) => sensor.is_stable(bench)
  }
}
