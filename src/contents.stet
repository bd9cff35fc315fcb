// Where all the liquid is. This is the only module that can move any, and there's no way to add or
// remove some once the bench is set up.
import ./units { Amount }

// A `volume` is always in whole picoliters, but each liquid's part of one is kept in `grains`. So
// even a stroke of one picoliter is a true mixture, and a pump that rounded the same way in every
// millisecond would take thousands of years to be 0.001 uL out.
pub const grains_per_picoliter = 1 << 40

pub type Grains = i128 where 0 <= it <= i128(units.max_amount) * grains_per_picoliter

// How one liquid is spread over the places on the bench.
pub type Spread { pub readonly grains: List<Grains>, pub readonly supplied: Amount }
  // Every drop that was supplied is somewhere.
  claim @grains.sum() == @supplied * grains_per_picoliter

// Returns none if the volumes add up to more than an Amount.
pub fn Spread.of(volumes: [Amount]) -> Spread? {
  claim if result is some(spread) {
    spread.supplied == volumes.sum()
      and spread.grains.size == volumes.size
      and every place, volume in volumes { spread.grains[place] == volume * grains_per_picoliter }
  }

  supplied = try Amount.of(volumes.sum())
  var grains = List<Grains>()
  for volume in volumes { grains.push(i128(volume) * grains_per_picoliter) }
  Spread { grains, supplied }
}

pub spec fn Spread.grains_at(self, place: Int) -> Int { @grains.get(place) else 0 }

pub fn Spread.nearest_volume(self, place: Int) -> Int {
  Int((@grains[place] + grains_per_picoliter / 2) / grains_per_picoliter)
}

// The volume in each place. Each is rounded up or down so that the running total is right.
pub fn Spread.listed_volumes(self) -> List<Int> {
  claim result.size == @grains.size and result.sum() == @supplied
  claim every place, volume in result {
    -grains_per_picoliter < volume * grains_per_picoliter - @grains_at(place) < grains_per_picoliter
  }

  var volumes = List<Int>(), carry: i128 = grains_per_picoliter / 2
  for place, grains in @grains {
    invariant 0 <= carry < grains_per_picoliter
    invariant volumes.sum() * grains_per_picoliter + carry
      == @grains[..place].sum() + grains_per_picoliter / 2

    volumes.push(Int((grains + carry) / grains_per_picoliter))
    carry = (grains + carry) % grains_per_picoliter
  }

  volumes
}

// Whether some of this liquid, or none, went from one place to the other, and nothing else changed.
pub spec fn Spread.is_shifted(self, was: Spread, from: Int, to: Int) -> Bool {
  @grains.size == was.grains.size
    and @supplied == was.supplied
    and @grains_at(from) <= was.grains_at(from)
    and @grains_at(from) + @grains_at(to) == was.grains_at(from) + was.grains_at(to)
    and every place in 0..@grains.size {
      place == from or place == to or @grains_at(place) == was.grains_at(place)
    }
}

fn Spread.shift(edit self, from: Int, to: Int, grains: i128) {
  require 0 <= from < @grains.size and 0 <= to < @grains.size and from != to
  require 0 <= grains <= @grains[from]
  claim @is_shifted(old self, from, to) and @grains_at(from) == (old self).grains_at(from) - grains

  @grains[from] -= grains
  @grains[to] += grains
}

pub type Contents { pub readonly liquids: List<Spread>, volumes: List<Amount>, dither: u32 = 0 }
  // The liquids in a place make up just its volume.
  claim every place, volume in @volumes {
    @liquids.sum(liquid => liquid.grains_at(place)) == volume * grains_per_picoliter
  }

pub fn Contents.new(take liquids: List<Spread>, places: Size) -> Contents {
  claim result.liquids == liquids

  var volumes = List<Amount>()
  for place in 0..places {
    grains = liquids.sum(liquid => liquid.grains[place])
    if grains % grains_per_picoliter != 0 { panic("a new Spread has only whole picoliters") }
    volumes.push(Int(grains / grains_per_picoliter))
  }

  Contents { liquids, volumes }
}

// What was put on the bench, of each liquid.
pub spec fn Contents.supplied(self) -> [Int] { @liquids.map(liquid => liquid.supplied) }

// The volume at a place, of all the liquids together.
pub spec fn Contents.volume_at(self, place: Int) -> Int { @volumes.get(place) else 0 }

pub fn Contents.volume(self, place: Int) -> Int {
  claim result == @volume_at(place)

  @volumes[place]
}

// Whether `part` is within `slack` of the exact fraction `moved / total` of what's `held`. Those
// two are volumes, and the other three are grains.
pub spec fn is_in_proportion(part: Int, moved: Int, held: Int, total: Int, slack: Int) -> Bool {
  -slack * total <= part * total - moved * held <= slack * total
}

// Whether each liquid has made up the same share of what left a place as of what was there, to
// within `slack` grains.
pub spec fn Contents.is_drawn_evenly(self, was: Contents, from: Int, slack: Int) -> Bool {
  @liquids.size == was.liquids.size and every at, liquid in @liquids {
    held = was.liquids[at].grains_at(from)
    moved = was.volume_at(from) - @volume_at(from)
    is_in_proportion(held - liquid.grains_at(from), moved, held, was.volume_at(from), slack)
  }
}

// Moves `wanted` of the mixture at one place to another, as a stroke does, or all of it if there's
// less. Returns the volume that moved.
pub fn Contents.pump(edit self, from: Int, to: Int, wanted: Int) -> Int {
  claim @is_drawn_evenly(old self, from, 1)

  @transfer(from, to, wanted, :to_grains)
}

// The same for a pour or a spill, which splits no picoliter unless a pump has already split one in
// that place.
pub fn Contents.tip(edit self, from: Int, to: Int, wanted: Int) -> Int {
  require from != to and wanted >= 0
  claim @is_drawn_evenly(old self, from, grains_per_picoliter)

  if min(wanted, @volume(from)) == 0 { return 0 }
  if @has_split_picoliters(from) { return @transfer(from, to, wanted, :to_grains) }
  @dither = @dither +% golden_step
  @transfer(from, to, wanted, :to_picoliters(@dither))
}

fn Contents.has_split_picoliters(self, place: Int) -> Bool {
  @liquids.any(liquid => liquid.grains[place] % grains_per_picoliter != 0)
}

fn Contents.transfer(edit self, from: Int, to: Int, wanted: Int, rounding: Rounding) -> Int {
  require from != to and wanted >= 0
  claim @supplied() == (old self).supplied()
  claim result == min(wanted, (old self).volume_at(from)) and result >= 0
  claim @volume_at(from) == (old self).volume_at(from) - result
    and @volume_at(to) == (old self).volume_at(to) + result
  claim every place: Int {
    place == from or place == to or @volume_at(place) == (old self).volume_at(place)
  }

  claim @liquids.size == old @liquids.size
  claim every at, liquid in @liquids { liquid.is_shifted((old @liquids)[at], from, to) }

  spec slack = if rounding is :to_grains { 1 } else { grains_per_picoliter }
  claim @is_drawn_evenly(old self, from, slack)

  spec was = @liquids
  total = @volume(from)
  moved = min(wanted, total)
  if moved == 0 { return 0 }

  // Rounding a running total, and not each part, makes the parts add up exactly.
  var seen: Grains = 0, taken: Grains = 0
  for at, edit liquid in @liquids {
    invariant @liquids.size == was.size and seen == was[..at].sum(each => each.grains_at(from))
    invariant taken == rounded(seen * moved / total, rounding)
    invariant every place, volume in @volumes {
      gained = if place == from { -taken } else if place == to { taken } else { 0 }
      @liquids.sum(each => each.grains_at(place)) == volume * grains_per_picoliter + gained
    }

    // Each liquid that has moved so far has moved its fair part.
    invariant every done in 0..at {
      had = was[done].grains_at(from)
      is_in_proportion(had - @liquids[done].grains_at(from), moved, had, total, slack)
    }

    if liquid.grains[from] == 0 { continue }
    seen += liquid.grains[from]
    due = rounded(fraction_of(seen, moved, total), rounding)
    proof part_is_fair(seen, liquid.grains_at(from), moved, total, rounding)
    liquid.shift(from, to, due - taken)
    taken = due
  }

  prove seen == total * grains_per_picoliter
  @volumes[from] -= moved
  @volumes[to] += moved
  moved
}

// `grains * moved / total`, rounded down.
fn fraction_of(grains: Grains, moved: Amount, total: Amount) -> Grains {
  require 0 < moved <= total
  claim result == grains * moved / total

  if moved == total { return grains }
  if u32.of(moved) is some(small) { return grains * small / total }

  // The product may not fit in an i128.
  grains / total * moved + grains % total * moved / total
}

// Adding this again and again spreads a u32 evenly over its range.
const golden_step: u32 = 0x9e37_79b9

// What each liquid's part of a transfer is rounded to. The dither decides which way, since always
// rounding down would leave a trace of dye behind for ever, however many small pours there were.
type Rounding = to_grains | to_picoliters(dither: u32)

fn rounded(grains: Grains, rounding: Rounding) -> Grains {
  :to_picoliters(dither) = rounding else return grains
  nudge = i128(dither) * (grains_per_picoliter >> 32)
  (grains + nudge) / grains_per_picoliter * grains_per_picoliter
}

// Both ends of a liquid's part are rounded the same way, so it's out by one rounding at most.
proof fn part_is_fair(seen: Grains, held: Int, moved: Int, total: Int, rounding: Rounding) {
  require 0 <= held <= seen and 0 < moved <= total

  spec part =
    rounded(seen * moved / total, rounding) - rounded((seen - held) * moved / total, rounding)
  claim is_in_proportion(part, moved, held, total, grains_per_picoliter)
  claim rounding is not :to_grains or is_in_proportion(part, moved, held, total, 1)
}
