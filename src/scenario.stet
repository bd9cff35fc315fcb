// A scenario file: the bench, its instruments, the cues and the goals.
// README.md describes the language.
import ./bench { Layout, Measure }
import ./condition
import ./cue { Cue }
import ./device { Kind }
import ./judge { Goal }
import ./layout { read_new_name }
import ./protocol { Protocol }
import ./pump { Calibration }
import ./units { Amount }
import ./wire { Baud }
import ./words { Mistake, Words }

const builtin_protocols: [u8] = embed "builtin.lab"

pub type Hardware =
  | pump(tube: Int, max_rate: Amount, calibration: Calibration)
  | sensor(measure: Measure, settle_ms: Amount, noise: Amount)

pub data Instrument {
  name: Text,
  hardware: Hardware,
  protocol: Protocol,
  baud: Baud = 9600,
  latency_ms: Amount = 0,
}

pub data Scenario {
  layout: Layout = Layout {},
  protocols: List<Protocol> = [],
  instruments: List<Instrument> = [],
  cues: List<Cue> = [],
  goals: List<Goal> = [],
  seed: Int = 1,
  limit_ms: Amount? = none,
  // How long the bench may take to come to rest once the run has ended.
  aftermath_ms: Amount = 600_000,
}

pub data BadLine { number: Int, message: Text }

pub fn parse(text: Str) -> Scenario {
  var scenario = Scenario {}
  scenario.add_lines(builtin_protocols.utf8_lossy()) catch _ { panic("builtin.lab is tested") }
  scenario.add_lines(text)
  scenario
}

// What a line's meaning depends on, besides what has been declared.
type Reader { open_protocol: Protocol? = none, settings: Set<Text> = Set() }

fn Scenario.add_lines(edit self, text: Str) {
  var reader = Reader {}
  lines = text.lines()
  for index, line in lines {
    @add_line(line, edit reader) catch Mistake(mistake) {
      fail BadLine { number: index + 1, message: mistake.message }
    }
  }

  if reader.open_protocol is some(protocol) {
    fail BadLine { number: lines.size, message: "protocol {protocol.name} has no `end`" }
  }
}

fn Scenario.add_line(edit self, line: Str, edit reader: Reader) {
  var words = Words(line)
  if words.is_done() { return }
  if reader.open_protocol is not none and words.accept("end") {
    @protocols.push(reader.open_protocol.take() else panic("it's open"))
  } else if edit reader.open_protocol is some(protocol) {
    protocol.add_line(edit words)
  } else if words.peek() is some("at" | "when") {
    @cues.push(cue.read_cue(edit words, self))
  } else {
    @add_statement(edit words, edit reader)
  }

  words.finish()
}

type Keyword =
  | liquid
  | vessel
  | tube
  | pump
  | balance
  | spectrometer
  | protocol
  | goal
  | seed
  | limit
  | aftermath

fn Scenario.add_statement(edit self, edit words: Words, edit reader: Reader) {
  wanted = "one of {Keyword.all.map(each => each.name).join(", ")}, at, when"
  keyword = words.choose(wanted, word => Keyword.from_name(word))
  if keyword is :seed | :limit | :aftermath and not reader.settings.add(keyword.name) {
    fail Mistake { message: "`{keyword.name}` is given twice" }
  }

  match keyword {
    :liquid => layout.add_liquid(edit @layout, edit words)
    :vessel => layout.add_vessel(edit @layout, edit words)
    :tube => layout.add_tube(edit @layout, edit words)
    :pump => @add_instrument(:pump, edit words)
    :balance => @add_instrument(:balance, edit words)
    :spectrometer => @add_instrument(:spectrometer, edit words)
    :protocol => {
      name = read_new_name(edit words, word => @protocols.any(other => other.name == word))
      words.need("for")
      kind = words.choose("pump, balance or spectrometer", word => Kind.from_name(word))
      reader.open_protocol = Protocol(name, kind)
    }
    :goal => {
      text = words.rest()
      is_always = words.peek(1) != "in" and words.accept("always")
      @goals.push(Goal {
        text,
        is_always,
        condition: condition.read_condition(edit words, @layout),
      })
    }
    :seed => @seed = words.whole(0, Int.max_value())
    :limit => @limit_ms = words.amount(:time)
    :aftermath => @aftermath_ms = words.amount(:time)
  }
}

fn Scenario.find_protocol(self, name: Str, kind: Kind) -> Protocol? {
  @protocols.first_where(protocol => protocol.name == name and protocol.kind == kind)
}

fn Scenario.add_instrument(edit self, kind: Kind, edit words: Words) {
  var instrument = Instrument {
    name: read_new_name(edit words, word => @instruments.any(other => other.name == word)),
    hardware: @read_mounting(kind, edit words),
    protocol: @find_protocol(kind.name, kind) else panic("each kind has a built-in protocol"),
  }

  while not words.is_done() {
    if words.option("baud") {
      instrument.baud = words.whole(wire.min_baud, wire.max_baud)
    } else if words.option("latency") {
      instrument.latency_ms = words.amount(:time)
    } else if words.option("speaks") {
      wanted = "a protocol for a {kind.name} from an earlier line"
      instrument.protocol = words.choose(wanted, word => @find_protocol(word, kind))
    } else {
      read_hardware_option(edit instrument.hardware, edit words)
    }
  }

  @instruments.push(instrument)
}

// Reads where an instrument is, and gives it the usual hardware of its kind.
fn Scenario.read_mounting(self, kind: Kind, edit words: Words) -> Hardware {
  match kind {
    :pump => {
      words.need("on")
      tube = layout.read_tube(edit words, @layout)
      if @instruments.any(other => other.hardware is :pump(taken, _, _) and taken == tube) {
        fail Mistake { message: "{@layout.places[tube].name} already has a pump" }
      }

      :pump(tube, 60 * units.Unit.milliliter_per_minute.scale, units.whole_share)
    }
    :balance => {
      words.need("under")
      :sensor(:mass(layout.read_vessel(edit words, @layout)), 1000, units.Unit.milligram.scale)
    }
    :spectrometer => {
      words.need("in")
      place = layout.read_sampled_place(edit words, @layout)
      words.need("at")
      wavelength = layout.read_wavelength(edit words)
      :sensor(:absorbance(place, wavelength), 500, units.Unit.milli_absorbance_unit.scale)
    }
  }
}

fn read_hardware_option(edit hardware: Hardware, edit words: Words) {
  match edit hardware {
    :pump(_, max_rate, calibration) => if words.option("max") {
      max_rate = words.amount(:flow)
    } else if words.option("delivers") {
      calibration = words.between(:share, 0, 2 * units.whole_share)
    } else {
      fail words.unexpected("`max`, `delivers`, `baud`, `latency` or `speaks`")
    }
    :sensor(measure, settle_ms, noise) => if words.option("settle") {
      settle_ms = words.amount(:time)
    } else if words.option("noise") {
      noise = words.amount(measure.dimension())
    } else {
      fail words.unexpected("`settle`, `noise`, `baud`, `latency` or `speaks`")
    }
  }
}
