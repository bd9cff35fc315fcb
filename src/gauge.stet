// Takes many measures of one place quickly. They're the same as `Bench.measure` gives, but the work
// is done once for each place and once for each measure, and little of it for each pair.
import ./bench { Bench, Layout, Measure, fraction, round_absorbance, share_of }

// What's in a place at one moment. The lists have an item for each liquid.
pub type Sample { volume: Int, mass: Int, shares: List<Int>, fractions: List<F64> }

pub fn Sample.new(bench: Bench, place: Int) -> Sample {
  claim result.volume == bench.measure(:volume(place))
    and result.mass == bench.measure(:mass(place))
  claim result.shares.size == bench.layout.liquids.size
  claim every liquid, share in result.shares { share == bench.billionths(liquid, place) }

  volume = bench.measure(:volume(place))
  shares = bench.contents.liquids.map(spread => share_of(spread.grains[place], volume))
  fractions = shares.map(share => fraction(share))
  Sample { volume, mass: bench.measure(:mass(place)), shares, fractions }
}

// For an absorbance, `undiluted` has that of each liquid.
pub type Gauge { measure: Measure, undiluted: List<F64> }

pub fn Gauge.new(measure: Measure, layout: Layout) -> Gauge {
  :absorbance(_, wavelength) = measure else return Gauge { measure, undiluted: [] }
  Gauge { measure, undiluted: layout.liquids.map(liquid => liquid.absorbance(wavelength)) }
}

// The sample has to be of this measure's place, and of the bench as it is now.
pub fn Gauge.read(self, bench: Bench, sample: Sample) -> Int {
  match @measure {
    :volume(_) => sample.volume
    :mass(_) => sample.mass
    :liquid(_, _) => bench.measure(@measure)
    :share(liquid, _) => sample.shares[liquid]
    :absorbance(_, _) => {
      var total = 0.0
      for at, undiluted in @undiluted { total += sample.fractions[at] * undiluted }
      round_absorbance(total)
    }
  }
}
