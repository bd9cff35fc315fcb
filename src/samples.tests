// A small bench for the tests of several modules.
import ./bench { Band, Bench, Layout, Liquid, Place }

pub const ml = 1_000_000_000
pub const gram = 1_000_000_000

pub const water = 0
pub const dye = 1

pub const stock = 1
pub const beaker = 2
pub const feed = 3

// A stock of 100 mL of dye, and a 50 mL beaker that weighs 30 g and holds 20 mL of water.
pub fn dye_bench(tube_volume: Int = 0) -> Bench {
  var layout = Layout {}
  band = Band { peak: 10_000_000, center: 630_000, width: 40_000 }
  layout.liquids = [
    Liquid { name: "water" },
    Liquid { name: "dye", density: 1_200_000, bands: [band] },
  ]
  layout.places.append([
    Place { name: "stock", kind: :vessel, capacity: 100 * ml, holds: [(dye, 100 * ml)] },
    Place {
      name: "beaker",
      kind: :vessel,
      capacity: 50 * ml,
      tare: 30 * gram,
      holds: [(water, 20 * ml)],
    },
    Place { name: "feed", kind: :tube(stock, beaker), capacity: tube_volume },
  ])
  Bench(layout)
}
