import ./samples { ml }
import ./scenario

// The last two places are a vessel and a tube that start out empty.
const dyes = """
  liquid water
  liquid red density 1.2g/mL absorbs 10AU at 500nm absorbs 3AU at 560nm width 10nm
  liquid blue density 0.8g/mL absorbs 0.7AU at 630nm
  vessel stock 9mL tare 5g holds 3mL water and 2mL red and 1mL blue
  vessel beaker 2mL holds 1mL blue
  vessel spare 1mL
  tube feed from stock to beaker volume 0.1mL
  """

const feed = 4

type Liquid = Int where 0 <= it <= 2
type Nanometers = Int where 400 <= it <= 700
type Volume = Int where 0 <= it <= ml
type Step = drive(Volume, Bool) | spill(Volume)

test "a gauge reads just what the bench measures" (
  steps: List<Step>,
  liquid: Liquid,
  nanometers: Nanometers,
) {
  var bench = Bench(scenario.parse(dyes).layout)
  for step in steps {
    match step {
      :drive(volume, is_reversed) => _ = bench.drive(feed, volume, is_reversed)
      :spill(volume) => bench.spill(1, volume)
    }

    for place in 0..=feed {
      measures: List<Measure> = [
        :volume(place),
        :mass(place),
        :liquid(liquid, place),
        :share(liquid, place),
        :absorbance(place, nanometers * 1000),
      ]
      for measure in measures {
        sample = Sample(bench, measure.place())
        expect Gauge(measure, bench.layout).read(bench, sample) == bench.measure(measure)
      }
    }
  }
}
