// The physical bench: vessels joined by tubes, and what can be measured of them. It knows nothing
// about instruments or serial lines.
import ./contents { Contents, Grains, Spread, grains_per_picoliter }
import ./units { Amount, Dimension }

// A bell-shaped absorption band. `peak` is the undiluted liquid's absorbance at `center`, and
// `width` is the bell's standard deviation.
pub data Band { peak: Amount, center: Amount, width: Amount } where width > 0

// 25 g/mL is denser than any liquid.
pub const max_density = 25_000_000

pub type Density = Int where 0 <= it <= max_density

pub data Liquid { name: Text, density: Density = 1_000_000, bands: List<Band> = [] }

// That of the undiluted liquid.
pub fn Liquid.absorbance(self, wavelength: Int) -> F64 {
  var total = 0.0
  for band in @bands {
    distance = F64(wavelength - band.center) / F64(band.width)
    total += F64(band.peak) * (-0.5 * distance * distance).exp()
  }

  total
}

// Places and liquids are known by their positions in the Layout.
pub type Kind = floor | vessel | tube(from: Int, to: Int)

pub data Place {
  name: Text,
  kind: Kind,
  capacity: Amount = 0,
  tare: Amount = 0,
  holds: List<(Int, Amount)> = [],  // liquids and their volumes at the start
}

// Whatever is spilled ends up here.
pub const floor = 0

pub data Layout {
  liquids: List<Liquid> = [],
  places: List<Place> = [Place { name: "floor", kind: :floor }],
}

pub type Measure =
  | volume(place: Int)
  | mass(place: Int)
  | liquid(liquid: Int, place: Int)
  | share(liquid: Int, place: Int)
  | absorbance(place: Int, wavelength: Int)

pub fn Measure.dimension(self) -> Dimension {
  match self {
    :volume(_) | :liquid(_, _) => :volume
    :mass(_) => :mass
    :share(_, _) => :share
    :absorbance(_, _) => :absorbance
  }
}

pub fn Measure.place(self) -> Int {
  match self {
    :volume(place) | :mass(place) | :absorbance(place, _) => place
    :liquid(_, place) | :share(_, place) => place
  }
}

// How much of a liquid the scenario put in this place.
pub spec fn Place.declared(self, liquid: Int) -> Int {
  @holds.sum(((held, volume)) => if held == liquid { volume } else { 0 })
}

pub type Bench {
  pub readonly layout: Layout,
  pub readonly contents: Contents,
  // By place. A tube's liquid is one slug, and this is the air between that and its `from` end.
  gaps: List<Amount>,
}
  claim @layout.places.size > floor and @layout.places[floor].kind is :floor
  claim @contents.liquids.size == @layout.liquids.size
  claim every spread in @contents.liquids { spread.grains.size == @layout.places.size }
  // The bench has just as much of each liquid as the scenario declared. So whatever keeps the
  // layout makes and loses none.
  claim every liquid, spread in @contents.liquids {
    spread.grains.sum()
      == @layout.places.sum(place => place.declared(liquid)) * grains_per_picoliter
  }
  // Only the floor can hold more than its capacity.
  claim every at, place in @layout.places {
    at == floor or @contents.volume_at(at) <= place.capacity
  }
  claim @gaps.size == @layout.places.size
  // All of a slug is inside its tube.
  claim every at, place in @layout.places {
    place.kind is not :tube(_, _) or @gaps[at] + @contents.volume_at(at) <= place.capacity
  }

// The layout may hold at most `units.max_amount` of liquid in all, and no more than fits.
pub fn Bench.new(take layout: Layout) -> Bench {
  require layout.places.size > floor and layout.places[floor].kind is :floor
  claim result.layout == layout and every gap in result.levels().gaps { gap == 0 }

  // Each liquid starts out where the scenario put it.
  claim every liquid, spread in result.contents.liquids {
    every at, place in layout.places {
      spread.grains[at] == place.declared(liquid) * grains_per_picoliter
    }
  }

  spreads = List.filled_by(layout.liquids.size, liquid => spread_of(layout, liquid))
  contents = Contents(spreads, layout.places.size)
  for at, place in layout.places {
    if at != floor and contents.volume(at) > place.capacity {
      panic("a scenario that overfills a place is refused")
    }
  }

  gaps = List<Amount>.filled(layout.places.size, 0)
  Bench { layout, contents, gaps }
}

fn spread_of(layout: Layout, liquid: Int) -> Spread {
  claim result.grains.size == layout.places.size
  claim every at, place in layout.places {
    result.grains[at] == place.declared(liquid) * grains_per_picoliter
  }

  claim result.supplied == layout.places.sum(place => place.declared(liquid))

  var volumes = List<Amount>()
  for place in layout.places {
    volumes.push(place.holds.sum(((held, volume)) => if held == liquid { volume } else { 0 }))
  }

  Spread.of(volumes) else panic("a scenario with too much liquid is refused")
}

// The volume in each place, and for a tube, how far that is from its `from` end.
pub spec data Levels { volumes: List<Int>, gaps: List<Int> }

pub spec fn Bench.levels(self) -> Levels {
  places = range_list(0, @layout.places.size)
  Levels {
    volumes: places.map(place => @contents.volume_at(place)),
    gaps: places.map(place => @gaps.get(place) else 0),
  }
}

// The levels once `volume` has been driven through a tube.
pub spec fn Layout.driven(
  self,
  levels: Levels,
  tube: Int,
  volume: Int,
  is_reversed: Bool,
) -> Levels {
  some(:tube(from, to)) = @places.get(tube)?.kind else return levels
  Levels { volumes, gaps } = levels
  (source, target) = if is_reversed { (to, from) } else { (from, to) }
  (length, held, gap) = (@places[tube].capacity, volumes.get(tube) else 0, gaps.get(tube) else 0)
  drawn = min(volume, volumes.get(source) else 0)

  // How far the front of the slug is from the source's end, before the stroke and after it.
  old_front = if held == 0 { 0 } else if is_reversed { length - gap } else { gap + held }
  front = max(old_front, held + drawn) + (volume - drawn)
  delivered = min(held + drawn, max(front - length, 0))
  new_gap = if is_reversed { max(length - front, 0) } else { front - held - drawn }

  in_target = (volumes.get(target) else 0) + delivered - if source == target { drawn } else { 0 }
  spilled = max(in_target - (@places.get(target)?.capacity else 0), 0)
  Levels {
    volumes: range_list(0, volumes.size).map(place => {
      volumes[place]
        - (if place == source { drawn } else { 0 })
        + (if place == tube { drawn - delivered } else { 0 })
        + (if place == target { delivered - spilled } else { 0 })
        + (if place == floor { spilled } else { 0 })
    }),
    gaps: range_list(0, gaps.size).map(place => {
      if place == tube and delivered < held + drawn { new_gap } else { gaps[place] }
    }),
  }
}

// Whether a tube draws from `source`, and delivers to somewhere else.
pub spec fn Layout.draws_off(self, tube: Int, is_reversed: Bool, source: Int) -> Bool {
  @places.get(tube)?.kind is some(:tube(from, to))
    and from != to
    and source == if is_reversed { to } else { from }
}

// What went wrong, if anything, when liquid was pumped.
pub data Flow { drew_air: Bool = false, overflowed: Bool = false }

// The places that a tube draws from and delivers to.
pub fn Bench.ends(self, tube: Int, is_reversed: Bool) -> (Int, Int) {
  claim @layout.places[tube].kind is :tube(from, to)
    and result == if is_reversed { (to, from) } else { (from, to) }

  :tube(from, to) = @layout.places[tube].kind else panic("a pump is always on a tube")
  if is_reversed { (to, from) } else { (from, to) }
}

// The air between a tube's slug and the end that it's driven from. In an empty tube, a slug starts
// at that end.
fn Bench.air_behind(self, tube: Int, is_reversed: Bool) -> Int {
  slug = @contents.volume(tube)
  if slug == 0 { return 0 }
  if is_reversed { @layout.places[tube].capacity - slug - @gaps[tube] } else { @gaps[tube] }
}

// The air that has to leave a tube before any liquid does.
pub spec fn Bench.air_ahead(self, tube: Int, is_reversed: Bool) -> Int {
  room = @layout.places[tube].capacity - @contents.volume_at(tube)
  if @contents.volume_at(tube) == 0 {
    room
  } else if is_reversed {
    @gaps[tube]
  } else {
    room - @gaps[tube]
  }
}

// Drives a volume through a tube: the source's liquid, and then air once that's dry.
pub fn Bench.drive(edit self, tube: Int, volume: Amount, is_reversed: Bool) -> Flow {
  require @layout.places[@ends(tube, is_reversed).1].kind is :vessel
  claim @layout == old @layout
  claim @levels() == @layout.driven((old self).levels(), tube, volume, is_reversed)

  spec was = old @contents
  spec ends = (old self).ends(tube, is_reversed)

  // No liquid reaches or leaves a place that the tube doesn't join, apart from the floor.
  claim every liquid, spread in @contents.liquids {
    every place in 0..@layout.places.size {
      place == ends.0
        or place == tube
        or place == ends.1
        or place == floor
        or spread.grains_at(place) == was.liquids[liquid].grains_at(place)
    }
  }

  // The source loses the whole volume, or all that it had.
  claim if ends.0 != ends.1 and ends.0 != floor {
    @contents.volume_at(ends.0) == max(was.volume_at(ends.0) - volume, 0)
  }

  // It loses each liquid in proportion, to within a grain.
  claim if ends.0 != ends.1 and ends.0 != floor { @contents.is_drawn_evenly(was, ends.0, 1) }

  // A tube keeps all its liquid until the air ahead of its slug has gone.
  claim if volume <= (old self).air_ahead(tube, is_reversed) {
    @contents.volume_at(tube) == was.volume_at(tube) + min(volume, was.volume_at(ends.0))
  }

  // Nothing is spilled while the target has room.
  claim @contents.volume_at(floor) <= was.volume_at(floor)
    or @contents.volume_at(ends.1) == @layout.places[ends.1].capacity

  (source, target) = @ends(tube, is_reversed)
  capacity = @layout.places[tube].capacity
  was_behind = @air_behind(tube, is_reversed)
  drawn = @contents.pump(source, tube, volume)
  air = volume - drawn

  // Liquid replaces the air behind the slug before it pushes the slug along.
  behind = max(was_behind - drawn, 0) + air
  _ = @contents.pump(tube, target, max(behind + @contents.volume(tube) - capacity, 0))
  slug = @contents.volume(tube)
  if slug > 0 {
    @gaps[tube] = if is_reversed { capacity - slug - behind } else { behind }
  }

  spilled = @contents.pump(target, floor, excess(@contents, @layout, target))
  Flow { drew_air: air > 0, overflowed: spilled > 0 }
}

fn excess(contents: Contents, layout: Layout, place: Int) -> Int {
  max(contents.volume(place) - layout.places[place].capacity, 0)
}

// Whether driving this tube would move any liquid.
pub fn Bench.can_flow(self, tube: Int, is_reversed: Bool) -> Bool {
  claim result or every volume: Size {
    @layout.driven(@levels(), tube, volume, is_reversed) == @levels()
  }

  (source, _) = @ends(tube, is_reversed)
  @contents.volume(source) > 0 or @contents.volume(tube) > 0
}

// Tips liquid out of a vessel onto the floor.
pub fn Bench.spill(edit self, vessel: Int, volume: Amount) {
  claim @layout == old @layout
  claim @contents.volume_at(vessel) == max((old @contents).volume_at(vessel) - volume, 0)
  claim every place in 0..@layout.places.size {
    place == vessel
      or place == floor
      or @contents.volume_at(place) == (old @contents).volume_at(place)
  }

  _ = @contents.tip(vessel, floor, volume)
}

// Tips `volume` out of one vessel into another, or all that there is. It mixes in before any excess
// overflows. Returns whether some did.
pub fn Bench.pour(edit self, from: Int, into: Int, volume: Amount) -> Bool {
  require from != into and from != floor and @layout.places[into].kind is :vessel
  claim @layout == old @layout

  spec was = old @contents
  spec poured = min(volume, was.volume_at(from))
  spec spilled = max(was.volume_at(into) + poured - (old @layout).places[into].capacity, 0)

  // All that leaves the first vessel goes into the second, apart from what it has no room for.
  claim @contents.volume_at(from) == was.volume_at(from) - poured
  claim @contents.volume_at(into) == was.volume_at(into) + poured - spilled
  claim @contents.volume_at(floor) == was.volume_at(floor) + spilled and result == (spilled > 0)

  // It takes each liquid in the proportion that the first vessel holds it.
  claim @contents.is_drawn_evenly(was, from, grains_per_picoliter)

  // No liquid reaches or leaves any other place, and none reaches the floor while there's room.
  claim every liquid, spread in @contents.liquids {
    every place in 0..@layout.places.size {
      place == from
        or place == into
        or (place == floor and result)
        or spread.grains_at(place) == was.liquids[liquid].grains_at(place)
    }
  }

  _ = @contents.tip(from, into, volume)
  @contents.tip(into, floor, excess(@contents, @layout, into)) > 0
}

// A picoliter at 1 g/mL weighs a nanogram.
const mass_scale = grains_per_picoliter * 1_000_000

// The mass of the first `count` liquids in a place, times `mass_scale`.
pub spec fn Bench.scaled_mass(self, place: Int, count: Int) -> Int {
  range_list(0, count).sum(at => {
    (@contents.liquids.get(at)?.grains_at(place) else 0) * (@layout.liquids.get(at)?.density else 0)
  })
}

// A liquid's share of what's in a place, which is 0 if that's empty.
pub spec fn Bench.billionths(self, liquid: Int, place: Int) -> Int {
  if @contents.volume_at(place) <= 0 { return 0 }
  (@contents.liquids.get(liquid)?.grains_at(place) else 0) * 1_000_000_000 / grains_per_picoliter
    / @contents.volume_at(place)
}

// The true value, in base units, with a liquid to the nearest picoliter. Instruments, cues and
// goals look at the bench through this.
pub fn Bench.measure(self, measure: Measure) -> Int {
  claim if measure is :volume(place) { result == @contents.volume_at(place) }
  claim if measure is :liquid(liquid, place) {
    -grains_per_picoliter
      < 2 * (result * grains_per_picoliter - @contents.liquids[liquid].grains_at(place))
      <= grains_per_picoliter
  }

  claim if measure is :mass(place) {
    result == @layout.places[place].tare + @scaled_mass(place, @layout.liquids.size) / mass_scale
  }

  claim if measure is :share(liquid, place) { result == @billionths(liquid, place) }

  match measure {
    :volume(place) => @contents.volume(place)
    :mass(place) => @mass(place)
    :liquid(liquid, place) => @contents.liquids[liquid].nearest_volume(place)
    :share(liquid, place) => @share(liquid, place)
    :absorbance(place, wavelength) => @absorbance(place, wavelength)
  }
}

// A liquid's volume in each place, for a person who may add the figures up. So that they do add up,
// one may be rounded the other way from its `measure`.
pub fn Bench.listed_volumes(self, liquid: Int) -> List<Int> {
  @contents.liquids[liquid].listed_volumes()
}

// Like `measure`, but a liquid is rounded as it is in `listed_volumes`.
pub fn Bench.listed_measure(self, measure: Measure) -> Int {
  if measure is :liquid(liquid, place) { @listed_volumes(liquid)[place] } else { @measure(measure) }
}

fn Bench.mass(self, place: Int) -> Int {
  claim result
    == @layout.places[place].tare + @scaled_mass(place, @layout.liquids.size) / mass_scale

  var scaled: i128 = 0
  for at, liquid in @layout.liquids {
    invariant scaled == @scaled_mass(place, at)

    scaled += @contents.liquids[at].grains[place] * i128(liquid.density)
  }

  @layout.places[place].tare + Int(scaled / mass_scale)
}

fn Bench.share(self, liquid: Int, place: Int) -> Int {
  claim result == @billionths(liquid, place)

  share_of(@contents.liquids[liquid].grains[place], @contents.volume(place))
}

pub fn share_of(part: Grains, volume: Size) -> Int {
  if volume == 0 { return 0 }
  Int(part * units.whole_share / grains_per_picoliter / volume)
}

pub fn fraction(share: Int) -> F64 { F64(share) / F64(units.whole_share) }

// The Beer-Lambert law: each liquid absorbs in proportion to its share of the mixture.
fn Bench.absorbance(self, place: Int, wavelength: Int) -> Int {
  volume = @contents.volume(place)
  var total = 0.0
  for at, liquid in @layout.liquids {
    if liquid.bands.is_empty() { continue }
    share = share_of(@contents.liquids[at].grains[place], volume)
    total += fraction(share) * liquid.absorbance(wavelength)
  }

  round_absorbance(total)
}

pub fn round_absorbance(total: F64) -> Int {
  total.round().to_int() else panic("a band's peak is limited, and a share is at most 1")
}
