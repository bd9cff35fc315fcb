// The physical bench: vessels joined by tubes, and what can be measured of them. It knows nothing
// about instruments or serial lines.
import ./contents { Contents, Spread }
import ./units { Amount, Dimension }

// A bell-shaped absorption band. `peak` is the undiluted liquid's absorbance at `center`, and
// `width` is the bell's standard deviation.
pub data Band { peak: Amount, center: Amount, width: Amount } where width > 0

pub data Liquid { name: Text, density: Amount = 1_000_000, bands: List<Band> = [] }

// Places and liquids are known by their positions in the Layout.
pub type Kind = floor | vessel | tube(from: Int, to: Int)

pub data Place {
  name: Text,
  kind: Kind,
  capacity: Amount = 0,
  tare: Amount = 0,
  holds: List<(Int, Amount)> = [],  // liquids and their volumes at the start
}

// Whatever is spilled ends up here.
pub const floor = 0

pub data Layout {
  liquids: List<Liquid> = [],
  places: List<Place> = [Place { name: "floor", kind: :floor }],
}

pub type Measure =
  | volume(place: Int)
  | mass(place: Int)
  | liquid(liquid: Int, place: Int)
  | share(liquid: Int, place: Int)
  | absorbance(place: Int, wavelength: Int)

pub fn Measure.dimension(self) -> Dimension {
  match self {
    :volume(_) | :liquid(_, _) => :volume
    :mass(_) => :mass
    :share(_, _) => :share
    :absorbance(_, _) => :absorbance
  }
}

pub type Bench { pub readonly layout: Layout, pub readonly contents: Contents }

// The layout may hold at most `units.max_amount` of liquid in all.
pub fn Bench.new(take layout: Layout) -> Bench {
  spreads = List.filled_by(layout.liquids.size, liquid => {
    var amounts = List<Amount>()
    for place in layout.places {
      amounts.push(place.holds.sum(((held, volume)) => if held == liquid { volume } else { 0 }))
    }

    Spread.of(amounts) else panic("a scenario with too much liquid is refused")
  })

  Bench { layout, contents: Contents(spreads) }
}

// What went wrong, if anything, when liquid was pumped.
pub data Flow { drew_air: Bool = false, overflowed: Bool = false }

// The places that a tube draws from and delivers to.
pub fn Bench.ends(self, tube: Int, is_reversed: Bool) -> (Int, Int) {
  :tube(from, to) = @layout.places[tube].kind else panic("a pump is always on a tube")
  if is_reversed { (to, from) } else { (from, to) }
}

// Drives a volume through a tube. The tube fills before it delivers, and once the source is dry,
// air pushes out what's left in it.
pub fn Bench.drive(edit self, tube: Int, volume: Amount, is_reversed: Bool) -> Flow {
  claim @contents.supplied() == (old @contents).supplied()

  (source, target) = @ends(tube, is_reversed)
  air = volume - @contents.pour(source, tube, volume)
  _ = @contents.pour(tube, target, @excess(tube) + air)
  spilled = @contents.pour(target, floor, @excess(target))
  Flow { drew_air: air > 0, overflowed: spilled > 0 }
}

fn Bench.excess(self, place: Int) -> Int {
  max(@contents.volume(place) - @layout.places[place].capacity, 0)
}

// Whether driving this tube would move any liquid.
pub fn Bench.can_flow(self, tube: Int, is_reversed: Bool) -> Bool {
  (source, _) = @ends(tube, is_reversed)
  @contents.volume(source) > 0 or @contents.volume(tube) > 0
}

// Tips liquid out of a vessel onto the floor.
pub fn Bench.spill(edit self, vessel: Int, volume: Amount) {
  claim @contents.supplied() == (old @contents).supplied()

  _ = @contents.pour(vessel, floor, volume)
}

// The true value, in base units. Instruments, cues and goals all look at the bench through this.
pub fn Bench.measure(self, measure: Measure) -> Int {
  match measure {
    :volume(place) => @contents.volume(place)
    :mass(place) => @mass(place)
    :liquid(liquid, place) => @contents.liquids[liquid].amounts[place]
    :share(liquid, place) => @share(liquid, place)
    :absorbance(place, wavelength) => @absorbance(place, wavelength)
  }
}

// A picoliter at 1 g/mL weighs a nanogram.
fn Bench.mass(self, place: Int) -> Int {
  var scaled: i128 = 0
  for at, liquid in @layout.liquids {
    scaled += i128(@contents.liquids[at].amounts[place]) * i128(liquid.density)
  }

  @layout.places[place].tare + Int(scaled / 1_000_000)
}

fn Bench.share(self, liquid: Int, place: Int) -> Int {
  total = @contents.volume(place)
  if total == 0 { return 0 }
  Int(i128(@contents.liquids[liquid].amounts[place]) * units.whole_share / i128(total))
}

// The Beer-Lambert law: each liquid absorbs in proportion to its share of the mixture.
fn Bench.absorbance(self, place: Int, wavelength: Int) -> Int {
  var total = 0.0
  for at, liquid in @layout.liquids {
    for band in liquid.bands {
      distance = F64(wavelength - band.center) / F64(band.width)
      share = F64(@share(at, place)) / F64(units.whole_share)
      total += share * F64(band.peak) * (-0.5 * distance * distance).exp()
    }
  }

  total.round().to_int() else panic("a band's peak is limited, and a share is at most 1")
}
