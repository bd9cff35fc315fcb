import ./driving { come_to_rest, lab_with, wait, write }

test "the report says which cues fired" {
  var lab = lab_with("at 1s garble scale\nwhen spilled > 0mL then finish")
  write(edit lab, "pump", "DOSE 2\r")
  come_to_rest(edit lab, 10_000)
  expect report(lab, :finished).ends_with(
    "fired   at 1s garble scale (at 1.000 s)\nunused  when spilled > 0mL then finish\nPASS\n"
  )
}

test "the report says when the bench was held up" {
  var lab = lab_with("")
  for real_time in [250, 3000, 3001, 3002] {
    lab.note_lag(real_time)
    wait(edit lab, 250)
  }

  lab.run_until(5000)
  lab.note_lag(5251)
  expect lab.hold_ups == [(250, 3002), (5000, 5251)]
  expect lab.take_transcript().lines() == [
    "    0.250  run        was held up, and is 2.750 s behind",
    "    5.000  run        was held up, and is 0.251 s behind",
  ]
  expect report(lab, :finished).contains("late    the bench was held up from 0.250 s to 3.002 s, ")
}
