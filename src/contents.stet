// Where all the liquid is. This is the only module that can move any, and there's no way to add or
// remove some once the bench is set up.
import ./units { Amount }

// A place's volume is in whole picoliters, but each liquid's part of it is in grains, of which this
// many make a picoliter. So even a stroke of one picoliter is a true mixture, and a pump that
// rounded the same way in every millisecond would take thousands of years to be 0.001 uL out.
pub const picoliter = 1 << 40

pub type Grains = i128 where 0 <= it <= i128(units.max_amount) * picoliter

// How one liquid is spread over the places on the bench.
pub type Spread { pub readonly amounts: List<Grains>, pub readonly supplied: Amount }
  // Every drop that was supplied is somewhere.
  claim @amounts.sum() == @supplied * picoliter

// Returns none if the volumes add up to more than an Amount.
pub fn Spread.of(volumes: [Amount]) -> Spread? {
  claim if result is some(spread) {
    spread.supplied == volumes.sum()
      and spread.amounts.size == volumes.size
      and every place, volume in volumes { spread.amounts[place] == volume * picoliter }
  }

  supplied = try Amount.of(volumes.sum())
  var amounts = List<Grains>()
  for volume in volumes { amounts.push(i128(volume) * picoliter) }
  Spread { amounts, supplied }
}

// In grains.
pub spec fn Spread.at(self, place: Int) -> Int { @amounts.get(place) else 0 }

// To the nearest picoliter.
pub fn Spread.volume(self, place: Int) -> Int { Int((@amounts[place] + picoliter / 2) / picoliter) }

// The picoliters in each place, for someone who may add them up. Each is rounded up or down so that
// the running total is right.
pub fn Spread.account(self) -> List<Int> {
  claim result.size == @amounts.size and result.sum() == @supplied
  claim every place, volume in result { -picoliter < volume * picoliter - @at(place) < picoliter }

  var volumes = List<Int>(), carry: i128 = picoliter / 2
  for place, amount in @amounts {
    invariant 0 <= carry < picoliter
    invariant volumes.sum() * picoliter + carry == @amounts[..place].sum() + picoliter / 2

    volumes.push(Int((amount + carry) / picoliter))
    carry = (amount + carry) % picoliter
  }

  volumes
}

// Whether some of this liquid, or none, went from one place to the other, and nothing else changed.
pub spec fn Spread.is_shifted(self, was: Spread, from: Int, to: Int) -> Bool {
  @amounts.size == was.amounts.size
    and @supplied == was.supplied
    and @at(from) <= was.at(from)
    and @at(from) + @at(to) == was.at(from) + was.at(to)
    and every place in 0..@amounts.size {
      place == from or place == to or @at(place) == was.at(place)
    }
}

fn Spread.shift(edit self, from: Int, to: Int, amount: i128) {
  require 0 <= from < @amounts.size and 0 <= to < @amounts.size and from != to
  require 0 <= amount <= @amounts[from]
  claim @is_shifted(old self, from, to) and @at(from) == (old self).at(from) - amount

  @amounts[from] -= amount
  @amounts[to] += amount
}

pub type Contents { pub readonly liquids: List<Spread>, volumes: List<Amount>, dither: u32 = 0 }
  // The liquids in a place make up just its volume.
  claim every place, volume in @volumes {
    @liquids.sum(liquid => liquid.at(place)) == volume * picoliter
  }

pub fn Contents.new(take liquids: List<Spread>, places: Size) -> Contents {
  claim result.liquids == liquids

  var volumes = List<Amount>()
  for place in 0..places {
    grains = liquids.sum(liquid => liquid.amounts[place])
    if grains % picoliter != 0 { panic("a new Spread has only whole picoliters") }
    volumes.push(Int(grains / picoliter))
  }

  Contents { liquids, volumes }
}

// What was put on the bench, of each liquid.
pub spec fn Contents.supplied(self) -> [Int] { @liquids.map(liquid => liquid.supplied) }

// The volume at a place, of all the liquids together.
pub spec fn Contents.at(self, place: Int) -> Int { @volumes.get(place) else 0 }

pub fn Contents.volume(self, place: Int) -> Int {
  claim result == @at(place)

  @volumes[place]
}

// Whether `part` is within `slack` of the exact fraction `poured / total` of what's `held`.
pub spec fn is_in_proportion(part: Int, poured: Int, held: Int, total: Int, slack: Int) -> Bool {
  -slack * total <= part * total - poured * held <= slack * total
}

// Whether each liquid has made up the same share of what left a place as of what was there, to
// within `slack` grains.
pub spec fn Contents.is_drawn_evenly(self, was: Contents, from: Int, slack: Int) -> Bool {
  @liquids.size == was.liquids.size and every at, liquid in @liquids {
    held = was.liquids[at].at(from)
    poured = was.at(from) - @at(from)
    is_in_proportion(held - liquid.at(from), poured, held, was.at(from), slack)
  }
}

// What each liquid's part of a move is rounded to. It's only a whole picoliter if the place that it
// leaves holds no fractions of one.
pub type Rounding = to_grains | to_picoliters

// Moves `wanted` of the mixture at one place to another, or all of it if there's less. Returns the
// volume that moved.
pub fn Contents.pour(edit self, from: Int, to: Int, wanted: Int, rounding: Rounding) -> Int {
  require from != to and wanted >= 0
  claim @supplied() == (old self).supplied()
  claim result == min(wanted, (old self).at(from)) and result >= 0
  claim @at(from) == (old self).at(from) - result and @at(to) == (old self).at(to) + result
  claim every place: Int {
    place == from or place == to or @at(place) == (old self).at(place)
  }

  claim @liquids.size == old @liquids.size
  claim every at, liquid in @liquids { liquid.is_shifted((old @liquids)[at], from, to) }

  spec slack = if rounding is :to_grains { 1 } else { picoliter }
  claim @is_drawn_evenly(old self, from, slack)

  spec was = @liquids
  total = @volume(from)
  moved = min(wanted, total)
  if moved == 0 { return 0 }
  is_whole =
    rounding is :to_picoliters and @liquids.all(liquid => liquid.amounts[from] % picoliter == 0)
  if is_whole { @dither = @dither +% golden_step }
  dither: u32? = if is_whole { @dither } else { none }

  // Rounding a running total, and not each part, makes the parts add up exactly.
  var seen: Grains = 0, taken: Grains = 0
  for at, edit liquid in @liquids {
    invariant @liquids.size == was.size and seen == was[..at].sum(each => each.at(from))
    invariant taken == rounded(seen * moved / total, dither)
    invariant every place, volume in @volumes {
      gained = if place == from { -taken } else if place == to { taken } else { 0 }
      @liquids.sum(each => each.at(place)) == volume * picoliter + gained
    }

    invariant every done in 0..at {
      had = was[done].at(from)
      is_in_proportion(had - @liquids[done].at(from), moved, had, total, slack)
    }

    if liquid.amounts[from] == 0 { continue }
    seen += liquid.amounts[from]
    due = rounded(fraction_of(seen, moved, total), dither)
    proof part_is_fair(seen, liquid.at(from), moved, total, dither)
    liquid.shift(from, to, due - taken)
    taken = due
  }

  prove seen == total * picoliter
  prove seen * moved / total == moved * picoliter
  prove taken == moved * picoliter
  @volumes[from] -= moved
  @volumes[to] += moved
  moved
}

// `grains * moved / total`, rounded down.
fn fraction_of(grains: Grains, moved: Amount, total: Amount) -> Grains {
  require 0 < moved <= total
  claim result == grains * moved / total

  if moved == total { return grains }
  if u32.of(moved) is some(small) { return grains * small / total }

  // The product may not fit in an i128.
  grains / total * moved + grains % total * moved / total
}

// Adding this again and again spreads a u32 evenly over its range.
const golden_step: u32 = 0x9e37_79b9

// With a dither, rounds to whole picoliters. It decides which way, since always rounding down would
// leave a trace of dye behind for ever, however many small pours there were.
fn rounded(grains: Grains, dither: u32?) -> Grains {
  nudge = dither else return grains
  (grains + i128(nudge) * (picoliter >> 32)) / picoliter * picoliter
}

// Both ends of a liquid's part are rounded the same way, so it's out by one rounding at most.
proof fn part_is_fair(seen: Grains, held: Int, moved: Int, total: Int, dither: u32?) {
  require 0 <= held <= seen and 0 < moved <= total

  spec part = rounded(seen * moved / total, dither) - rounded((seen - held) * moved / total, dither)
  claim is_in_proportion(part, moved, held, total, picoliter)
  claim dither is not none or is_in_proportion(part, moved, held, total, 1)
}
