import ./driving { ask, lab_with }

test "a command is obeyed even if its reply is dropped or garbled" {
  var lab = lab_with("at 0s drop pump and garble pump 2")
  expect ask(edit lab, "pump", "RATE 1") is none
  for _ in 0..2 {
    expect ask(edit lab, "pump", "RATE?") is some(reply) and reply != "1.000"
  }

  expect ask(edit lab, "pump", "RATE?") == "1.000"
  text = lab.take_transcript()
  expect text.contains(`-> nothing (dropped "OK")`) and text.count(`(garbled from "1.000")`) == 2
}

test "a garbled reply always differs" (reply: List<u8>, seed: u8) {
  var bytes = reply, rng = random.new(seed)
  garble(edit bytes, edit rng)
  expect bytes != reply and bytes.size == max(reply.size, 1)
}

test "only the next reply is delayed" {
  var lab = lab_with("at 0s delay scale 300ms")
  expect ask(edit lab, "scale", "TARE") == "OK" and lab.now == 311
  expect ask(edit lab, "scale", "TARE") == "OK" and lab.now == 322
}
