// What's in store for an instrument's next replies. A reading counts as one.
import random
import ./transcript { seconds }
import ./words { quote }

pub type ReplyFaults {
  pub to_drop: Size = 0,
  pub to_garble: Size = 0,
  pub delay_ms: Int = 0,
  noise: random.Rng,
}

pub fn ReplyFaults.new(take noise: random.Rng) -> ReplyFaults { ReplyFaults { noise } }

// A reply as the faults have left it. `remarks` tell the transcript what they did, if anything.
pub data Outgoing { bytes: List<u8>, delay_ms: Int, remarks: Text }

// Uses up the faults that strike this reply. Returns none if it's dropped, which uses up no other.
pub fn ReplyFaults.apply(edit self, reply: [u8]) -> Outgoing? {
  if @to_drop > 0 {
    @to_drop -= 1
    return none
  }

  var bytes = copy reply, remarks = ""
  if @to_garble > 0 {
    @to_garble -= 1
    garble(edit bytes, edit @noise)
    remarks.add(" (garbled from {quote(reply)})")
  }

  delay_ms = replace(edit @delay_ms, 0)
  if delay_ms > 0 { remarks.add(" (delayed by {seconds(delay_ms)} s)") }
  Outgoing { bytes, delay_ms, remarks }
}

// Flips the top bit of about a third of the bytes, and of one at least, so that the reply is always
// wrong and never gains a line ending.
fn garble(edit bytes: List<u8>, edit rng: random.Rng) {
  if bytes.is_empty() { bytes.push(0x7f) }
  certain = rng.below(bytes.size)
  for at, edit byte in bytes {
    if at == certain or rng.below(3) == 0 { byte ^= 0x80 }
  }
}
