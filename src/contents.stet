// Where all the liquid is, in picoliters. This is the only module that can move any, and there's no
// way to add or remove some once the bench is set up.
import ./units { Amount }

// How one liquid is spread over the places on the bench.
pub type Spread { pub readonly amounts: List<Amount>, pub readonly supplied: Amount }
  // Every drop that was supplied is somewhere.
  claim @amounts.sum() == @supplied

// Returns none if the amounts add up to more than an Amount.
pub fn Spread.of(amounts: [Amount]) -> Spread? {
  claim if result is some(spread) { spread.amounts == amounts }

  Spread { amounts, supplied: try Amount.of(amounts.sum()) }
}

pub spec fn Spread.at(self, place: Int) -> Int { @amounts.get(place) else 0 }

// Whether some of this liquid, or none, went from one place to the other, and nothing else changed.
pub spec fn Spread.is_shifted(self, was: Spread, from: Int, to: Int) -> Bool {
  @amounts.size == was.amounts.size
    and @supplied == was.supplied
    and @at(from) <= was.at(from)
    and @at(from) + @at(to) == was.at(from) + was.at(to)
    and every place in 0..@amounts.size {
      place == from or place == to or @at(place) == was.at(place)
    }
}

fn Spread.shift(edit self, from: Int, to: Int, amount: Int) {
  require 0 <= from < @amounts.size and 0 <= to < @amounts.size and from != to
  require 0 <= amount <= @amounts[from]
  claim @is_shifted(old self, from, to) and @at(from) == (old self).at(from) - amount

  @amounts[from] -= amount
  @amounts[to] += amount
}

pub type Contents { pub readonly liquids: List<Spread>, dither: u32 = 0 }

pub fn Contents.new(take liquids: List<Spread>) -> Contents { Contents { liquids } }

// What was put on the bench, of each liquid.
pub spec fn Contents.supplied(self) -> [Int] { @liquids.map(liquid => liquid.supplied) }

// The volume at a place, of all the liquids together.
pub spec fn Contents.at(self, place: Int) -> Int { @liquids.sum(liquid => liquid.at(place)) }

pub fn Contents.volume(self, place: Int) -> Int {
  claim result == @at(place)

  @liquids.sum(liquid => liquid.amounts[place])
}

// Whether `part` is within `slack` of the exact fraction `held / total` of what's `poured`.
pub spec fn is_in_proportion(part: Int, poured: Int, held: Int, total: Int, slack: Int) -> Bool {
  -slack * total <= part * total - poured * held <= slack * total
}

// Whether each liquid has made up the same share of what left a place as of what was there.
// Rounding may put each one out by a picoliter for every liquid on the bench.
pub spec fn Contents.is_drawn_evenly(self, was: Contents, from: Int) -> Bool {
  @liquids.size == was.liquids.size and every at, liquid in @liquids {
    held = was.liquids[at].at(from)
    poured = was.at(from) - @at(from)
    is_in_proportion(held - liquid.at(from), poured, held, was.at(from), @liquids.size)
  }
}

// Moves `wanted` of the mixture at one place to another, or all of it if there's less. Returns the
// volume that moved.
pub fn Contents.pour(edit self, from: Int, to: Int, wanted: Int) -> Int {
  require from != to and wanted >= 0
  claim @supplied() == (old self).supplied()
  claim result == min(wanted, (old self).at(from)) and result >= 0
  claim @at(from) == (old self).at(from) - result and @at(to) == (old self).at(to) + result
  claim every place: Int {
    place == from or place == to or @at(place) == (old self).at(place)
  }

  claim @liquids.size == old @liquids.size
  claim every at, liquid in @liquids { liquid.is_shifted((old @liquids)[at], from, to) }
  claim @is_drawn_evenly(old self, from)

  spec was = @liquids
  var unseen = @volume(from)
  spec total = unseen
  moved = min(wanted, unseen)
  var left = moved
  for at, edit liquid in @liquids {
    invariant @liquids.size == was.size and 0 <= left <= unseen
    invariant unseen == was[at..].sum(each => each.at(from))
    invariant @at(from) == (old self).at(from) - (moved - left)
    invariant @at(to) == (old self).at(to) + (moved - left)

    // Each liquid's rounding puts what's left out by a picoliter at most.
    invariant is_in_proportion(left, moved, unseen, total, at)
    invariant every done in 0..at {
      had = was[done].at(from)
      is_in_proportion(had - @liquids[done].at(from), moved, had, total, was.size)
    }

    if left == 0 {
      prove every rest in at..was.size {
        is_in_proportion(0, moved, was[rest].at(from), total, was.size)
      } by {
        none_is_owed(moved, was[rest].at(from), unseen, total, at, was.size)
      }

      break
    }

    held = liquid.amounts[from]
    @dither = @dither +% golden_step
    part = fair_part(left, held, unseen, @dither)
    proof rounding_adds_up(part, left, held, unseen, moved, total, at, was.size)
    liquid.shift(from, to, part)
    left -= part
    unseen -= held
  }

  moved
}

// Adding this again and again spreads a u32 evenly over its range.
const golden_step: u32 = 0x9e37_79b9

// One liquid's part of a pour, when it makes up `held` of the `total`. The dither decides which way
// to round, since always rounding down would leave a trace of dye behind a slow pump for ever.
fn fair_part(poured: Int, held: Int, total: Int, dither: u32) -> Int {
  require 0 < poured <= total and 0 <= held <= total
  claim 0 <= result <= min(poured, held)
  claim poured - result <= total - held
  claim is_in_proportion(result, poured, held, total, 1)

  nudge = (i128(total) * i128(dither)) >> 32
  Int((i128(poured) * i128(held) + nudge) / i128(total))
}

// A part that's fair for what's left of a pour is nearly fair for the whole pour, and so is the
// rest.
proof fn rounding_adds_up(
  part: Int,
  left: Int,
  held: Int,
  unseen: Int,
  moved: Int,
  total: Int,
  done: Int,
  count: Int,
) {
  require 0 <= held <= unseen and 0 < unseen and 0 <= total and 0 <= done < count
  require is_in_proportion(left, moved, unseen, total, done)
  require is_in_proportion(part, left, held, unseen, 1)
  claim is_in_proportion(part, moved, held, total, count)
  claim is_in_proportion(left - part, moved, unseen - held, total, done + 1)

  drift = left * total - moved * unseen
  rounding = part * unseen - left * held
  error = part * total - moved * held

  // This liquid and those after it share the drift so far, and each side gets one more rounding.
  stays_small(error, drift, rounding, held, unseen, total, done)
  stays_small(drift - error, drift, -rounding, unseen - held, unseen, total, done)
}

proof fn stays_small(
  error: Int,
  drift: Int,
  rounding: Int,
  held: Int,
  unseen: Int,
  total: Int,
  done: Int,
) {
  require 0 <= held <= unseen and 0 < unseen and 0 <= total and 0 <= done
  require -done * total <= drift <= done * total and -unseen <= rounding <= unseen
  require unseen * error == held * drift + rounding * total
  claim -(done + 1) * total <= error <= (done + 1) * total
}

proof fn none_is_owed(moved: Int, held: Int, unseen: Int, total: Int, done: Int, count: Int) {
  require 0 <= held <= unseen and 0 <= moved and 0 <= total and done <= count
  require is_in_proportion(0, moved, unseen, total, done)
  claim is_in_proportion(0, moved, held, total, count)
}
