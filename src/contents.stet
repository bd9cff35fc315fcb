// Where all the liquid is, in picoliters. This is the only module that can move any, and there's no
// way to add or remove some once the bench is set up.
import ./units { Amount }

// How one liquid is spread over the places on the bench.
pub type Spread { pub readonly amounts: List<Amount>, pub readonly supplied: Amount }
  // Every drop that was supplied is somewhere.
  claim @amounts.sum() == @supplied

// Returns none if the amounts add up to more than an Amount.
pub fn Spread.of(amounts: [Amount]) -> Spread? {
  claim if result is some(spread) { spread.amounts == amounts }

  Spread { amounts, supplied: try Amount.of(amounts.sum()) }
}

pub spec fn Spread.at(self, place: Int) -> Int { @amounts.get(place) else 0 }

// Whether some of this liquid, or none, went from one place to the other, and nothing else changed.
pub spec fn Spread.is_shifted(self, was: Spread, from: Int, to: Int) -> Bool {
  @amounts.size == was.amounts.size
    and @supplied == was.supplied
    and @at(from) <= was.at(from)
    and @at(from) + @at(to) == was.at(from) + was.at(to)
    and every place in 0..@amounts.size {
      place == from or place == to or @at(place) == was.at(place)
    }
}

fn Spread.shift(edit self, from: Int, to: Int, amount: Int) {
  require 0 <= from < @amounts.size and 0 <= to < @amounts.size and from != to
  require 0 <= amount <= @amounts[from]
  claim @is_shifted(old self, from, to) and @at(from) == (old self).at(from) - amount

  @amounts[from] -= amount
  @amounts[to] += amount
}

pub type Contents { pub readonly liquids: List<Spread>, dither: u32 = 0 }

pub fn Contents.new(take liquids: List<Spread>) -> Contents { Contents { liquids } }

// What was put on the bench, of each liquid.
pub spec fn Contents.supplied(self) -> [Int] { @liquids.map(liquid => liquid.supplied) }

// The volume at a place, of all the liquids together.
pub spec fn Contents.at(self, place: Int) -> Int { @liquids.sum(liquid => liquid.at(place)) }

pub fn Contents.volume(self, place: Int) -> Int {
  claim result == @at(place)

  @liquids.sum(liquid => liquid.amounts[place])
}

// Moves `wanted` of the mixture at one place to another, or all of it if there's less. Returns the
// volume that moved.
pub fn Contents.pour(edit self, from: Int, to: Int, wanted: Int) -> Int {
  require from != to and wanted >= 0
  claim @supplied() == (old self).supplied()
  claim result == min(wanted, (old self).at(from)) and result >= 0
  claim @at(from) == (old self).at(from) - result and @at(to) == (old self).at(to) + result
  claim every place: Int {
    place == from or place == to or @at(place) == (old self).at(place)
  }

  claim @liquids.size == old @liquids.size
  claim every at, liquid in @liquids { liquid.is_shifted((old @liquids)[at], from, to) }

  spec was = @liquids
  var unseen = @volume(from)
  moved = min(wanted, unseen)
  var left = moved
  for at, edit liquid in @liquids {
    invariant @liquids.size == was.size and 0 <= left <= unseen
    invariant unseen == was[at..].sum(each => each.at(from))
    invariant @at(from) == (old self).at(from) - (moved - left)
    invariant @at(to) == (old self).at(to) + (moved - left)

    if left == 0 { break }
    held = liquid.amounts[from]
    @dither = @dither +% golden_step
    part = fair_part(left, held, unseen, @dither)
    liquid.shift(from, to, part)
    left -= part
    unseen -= held
  }

  moved
}

// Adding this again and again spreads a u32 evenly over its range.
const golden_step: u32 = 0x9e37_79b9

// One liquid's part of a pour, when it makes up `held` of the `total`. The dither decides which way
// to round, since always rounding down would leave a trace of dye behind a slow pump for ever.
fn fair_part(poured: Int, held: Int, total: Int, dither: u32) -> Int {
  require 0 < poured <= total and 0 <= held <= total
  claim 0 <= result <= min(poured, held)
  claim poured - result <= total - held

  nudge = (i128(total) * i128(dither)) >> 32
  Int((i128(poured) * i128(held) + nudge) / i128(total))
}
