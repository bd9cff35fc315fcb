import ./driving { come_to_rest, lab_of, lab_with, write }
import ./samples { beaker, ml }
import ./verdict

type Ms = Int where 0 <= it <= 40

// Each has a pump of its own, which hears it in the millisecond after it's read, and then takes
// `ms` to move it. A hold-up can make it be read long after the end.
data Dose { read_at: Ms, ms: Ms }

type Doses = List<Dose> where it.size <= 4

fn Dose.is_under_way(self, at: Int) -> Bool { @read_at < at <= @read_at + 1 + @ms }

test "after the end, a cue fires just if a command is on its way or liquid is moving" (
  end: Ms,
  doses: Doses,
) {
  var text = "liquid dye\nvessel stock 1L holds 1L dye\nvessel beaker 1L\nat {end}ms finish\n"
  for n in 0..doses.size {
    text.add("tube t{n} from stock to beaker\npump p{n} on t{n} max 60mL/min baud 4000000\n")
  }

  for at in 0..100 { text.add("at {at}ms spill stock 1uL\n") }

  var lab = lab_of(text)
  for n, dose in doses.sorted_by(dose => dose.read_at) {
    write(edit lab, "p{n}", "DOSE 0.{dose.ms.zero_pad(3)}\r", read_at: dose.read_at)
  }

  run_until_end(edit lab, 100, none)
  come_to_rest(edit lab)
  expect lab.bench.measure(:volume(beaker)) == doses.sum(dose => dose.ms) * ml / 1000

  report = verdict.report(lab, :finished)
  for at in 0..100 {
    fires = at <= end or doses.any(dose => dose.is_under_way(at))
    expect report.contains("{if fires { "fired " } else { "unused" }}  at {at}ms spill")
  }
}

test "a run stops for whichever came first, however seldom the lab is looked at" (
  limit: u8?,
  finishes: List<u8>,
  stride: u8,
) {
  var lab = lab_with(finishes.map(ms => "at {ms}ms finish").join("\n"))
  limit_ms = limit.map(ms => Int(ms))
  var expected: Ending? = none
  for ms in 0..=255 {
    if expected is none and finishes.has(u8(ms)) { expected = :finished }
    if expected is none and limit_ms == ms { expected = :timed_out }
    if ms % (Int(stride) + 1) == 0 or ms == 255 {
      lab.run_until(ms)
      expect reason_to_stop(lab, limit_ms) == expected
    }
  }
}
