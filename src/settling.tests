// An instrument with `settle 0ms` never trails the truth, even within one command.
import ./driving { ask, lab_with, position, strike }
import ./lab { Lab }
import ./samples { beaker, ml, stock }
import ./units { Unit }

fn lab_with_scanner(place: Str, settle: Str) -> Lab {
  lab_with("""
    protocol scan for spectrometer
      on "A\{wavelength:nm}" reply "\{stable:ST:US} \{absorbance:AU:6}"
      on "W\{wavelength:nm}" await stable for 0s else "late" reply "ST \{absorbance:AU:6}"
      on "Z\{wavelength:nm}" do blank reply "\{stable:ST:US} \{absorbance:AU:6}"
      on "B\{wavelength:nm}" await stable for 0s else "late" do blank reply "ST \{absorbance:AU:6}"
      on "S\{wavelength:nm}" stream "\{stable:ST:US} \{absorbance:AU:6}" every 1h
    end
    spectrometer scanner in {place} at 630nm settle {settle} noise 0AU speaks scan baud 4000000
    """)
}

test "a command reads and blanks at the wavelength that it sets" {
  var lab = lab_with_scanner("stock", "0ms")
  for (command, reply) in [
    ("A300", "ST 0.000000"),
    ("A630", "ST 10.000000"),
    ("A300", "ST 0.000000"),
    ("Z630", "ST 0.000000"),
    ("A630", "ST 0.000000"),
    ("A300", "ST -10.000000"),
  ] {
    expect ask(edit lab, "scanner", command) == reply
  }
}

test "an instrument that takes any time to settle still trails" {
  var lab = lab_with_scanner("stock", "1ms")
  expect ask(edit lab, "scanner", "A300") == "US 10.000000"
}

table Rule       | letter: Str | blanks: Bool {
  measure        | "A"         | false
  wait           | "W"         | false
  blank          | "Z"         | true
  wait_and_blank | "B"         | true
  stream         | "S"         | false
}

type Nanometers = Int where 500 <= it <= 760
type Step = command(Rule, Nanometers) | add_dye | offset(i16)

test "every reading is the truth less the blank, and is stable" (steps: List<Step>) {
  var lab = lab_with_scanner("beaker", "0ms"), offset = 0, blank = 0
  for step in steps {
    match step {
      :add_dye => strike(edit lab, :pour(stock, beaker, ml))
      :offset(amount) => {
        offset = amount
        strike(edit lab, :device(position(lab, "scanner"), :offset(offset)))
      }
      :command(rule, nanometers) => {
        truth = lab.bench.measure(:absorbance(beaker, nanometers * 1000)) + offset
        if rule.blanks { blank = truth }
        expect ask(edit lab, "scanner", "{rule.letter}{nanometers}")
          == "ST {Unit.absorbance_unit.digits(truth - blank, 6)}"
      }
    }
  }
}
