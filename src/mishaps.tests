import ./bench
import ./driving { ask, lab_with, position, strike, wait, write }

test "each dose that overflows is in the transcript" {
  var lab = lab_with("")
  for dose in ["DOSE 31", "DOSE 1"] {
    _ = ask(edit lab, "pump", dose)
    wait(edit lab, 32_000)
  }

  expect lab.take_transcript().count("makes beaker overflow") == 2
}

test "a pump that's reversed between two empty vessels draws air from each" {
  var lab = lab_with("at 0s spill stock 1L and spill beaker 1L")
  for command in ["RUN", "DIR REV"] { _ = ask(edit lab, "pump", command) }
  text = lab.take_transcript()
  expect text.count("since stock is empty") == 1 and text.count("since beaker is empty") == 1
}

type Step = run | stop | dose | stall | resume | forward | reverse | jam | unjam
type Steps = List<(Step, Pause)> where it.size <= 20
type Pause = Int where 1 <= it <= 10

test "an overflow is recorded just when liquid starts to reach the floor" (steps: Steps) {
  var lab = lab_with("""
    vessel thimble 2uL holds 2uL water
    tube spout from stock to thimble
    pump fast on spout baud 4000000
    """)
  var was_spilling = false
  for (step, pause) in steps {
    match step {
      :run => write(edit lab, "fast", "RUN\r")
      :stop => write(edit lab, "fast", "STOP\r")
      :dose => write(edit lab, "fast", "DOSE 0.003\r")
      :stall => write(edit lab, "fast", "RATE 0\r")
      :resume => write(edit lab, "fast", "RATE 60\r")
      :forward => write(edit lab, "fast", "DIR FWD\r")
      :reverse => write(edit lab, "fast", "DIR REV\r")
      :jam => strike(edit lab, :device(position(lab, "fast"), :jam(none)))
      :unjam => strike(edit lab, :device(position(lab, "fast"), :unjam))
    }

    for _ in 0..pause {
      before = lab.bench.contents.volume(bench.floor)
      lab.tick()
      is_spilling = lab.bench.contents.volume(bench.floor) > before
      expect lab.take_transcript().contains("overflow") == (is_spilling and not was_spilling)
      was_spilling = is_spilling
    }
  }
}
