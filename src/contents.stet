// Where all the liquid is, in picoliters. This is the only module that can move any, and there's no
// way to add or remove some once the bench is set up.
import ./units { Amount }

// How one liquid is spread over the places on the bench.
pub type Spread { pub readonly amounts: List<Amount>, pub readonly supplied: Amount }
  // Every drop that was supplied is somewhere.
  claim @amounts.sum() == @supplied

// Returns none if the amounts add up to more than an Amount.
pub fn Spread.of(amounts: [Amount]) -> Spread? {
  claim if result is some(spread) { spread.amounts == amounts }

  Spread { amounts, supplied: try Amount.of(amounts.sum()) }
}

fn Spread.shift(edit self, from: Int, to: Int, amount: Int) {
  require 0 <= from < @amounts.size and 0 <= to < @amounts.size and from != to
  require 0 <= amount <= @amounts[from]
  claim @supplied == old @supplied

  @amounts[from] -= amount
  @amounts[to] += amount
}

pub type Contents { pub readonly liquids: List<Spread>, dither: u32 = 0 }

pub fn Contents.new(take liquids: List<Spread>) -> Contents { Contents { liquids } }

// What was put on the bench, of each liquid.
pub spec fn Contents.supplied(self) -> [Int] { @liquids.map(liquid => liquid.supplied) }

pub fn Contents.volume(self, place: Int) -> Int { @liquids.sum(liquid => liquid.amounts[place]) }

// Moves `wanted` of the mixture at one place to another, or all of it if there's less. Returns the
// volume that moved.
pub fn Contents.pour(edit self, from: Int, to: Int, wanted: Int) -> Int {
  require from != to and wanted >= 0
  claim @supplied() == (old self).supplied()

  var unseen = @volume(from)
  moved = min(wanted, unseen)
  var left = moved
  for edit liquid in @liquids {
    if left == 0 { break }
    held = liquid.amounts[from]
    @dither = @dither +% golden_step
    part = fair_part(left, held, unseen, @dither)
    liquid.shift(from, to, part)
    left -= part
    unseen -= held
  }

  moved
}

// Adding this again and again spreads a u32 evenly over its range.
const golden_step: u32 = 0x9e37_79b9

// One liquid's part of a pour, when it makes up `held` of the `total`. The dither decides which way
// to round, since always rounding down would leave a trace of dye behind a slow pump for ever.
fn fair_part(poured: Int, held: Int, total: Int, dither: u32) -> Int {
  require 0 < poured <= total and 0 <= held <= total
  claim 0 <= result <= min(poured, held)
  claim poured - result <= total - held

  nudge = (i128(total) * i128(dither)) >> 32
  Int((i128(poured) * i128(held) + nudge) / i128(total))
}
