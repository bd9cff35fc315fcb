// Pumping never separates a mixture.
import ./bench { Bench, Layout, Liquid, Place }
import ./driving { come_to_rest, lab_of, say }
import ./lab { Lab }
import ./request
import ./scenario
import ./verdict

test "a perfect dose of three liquids meets its goals, however slow" {
  (rate, dose, third) = each(("1mL/min", "3", "1mL"), ("3uL/h", "0.0003", "0.1uL"))
  var lab = lab_of("""
    liquid water
    liquid red
    liquid blue
    vessel stock 30mL holds 10mL water and 10mL red and 10mL blue
    vessel beaker 50mL
    tube feed from stock to beaker
    pump pump on feed max {rate}
    goal water in beaker = {third}
    goal red in beaker = {third}
    goal blue in beaker = {third}
    """)
  say(edit lab, "pump", ["DOSE {dose}"])
  come_to_rest(edit lab)
  expect lab.meets_goals()
}

test "a liquid's figures add up exactly, though a pump has split its picoliters" {
  loaded = scenario.parse("""
    liquid water
    liquid red
    vessel stock 3mL holds 2mL water and 1mL red
    vessel beaker 3mL
    tube feed from stock to beaker volume 1mL
    pump pump on feed
    goal red in beaker = 0.333333333mL +- 0mL
    """)
  var lab = Lab(loaded)
  say(edit lab, "pump", ["DOSE 2"])
  come_to_rest(edit lab)

  // A goal takes the nearest picoliter, where the beaker's figure below is rounded the other way.
  expect lab.meets_goals()
  for (place, red) in [
    ("stock", "0.333333333"),
    ("beaker", "0.333333334"),
    ("feed", "0.333333333"),
  ] {
    expect request.answer("read red in {place}", loaded, edit lab) == "ok {red} mL"
    expect verdict.report(lab, :finished).contains("{red} mL of red")
  }
}

// In picoliters. The smallest leave rounding the least room.
const volumes = [0, 1, 2, 3, 7, 16_667, 1_000_003, 10_000_000_000, 40_000_000_000_001]

type Volume = Int where 0 <= it <= 8
type Mixture = List<Volume> where it.size <= 18

// The first vessel is the stock.
type Vessel = Int where 1 <= it <= 4
type Period = Int where 1 <= it <= 3

// A tube, whose pump makes a stroke once in each period.
data Line { from: Vessel, to: Vessel, length: Volume, stroke: Volume, period: Period }

type Lines = List<Line> where it.size <= 6

// The rule allows 0.001 uL. But an error that grows would get there in a long enough run, so this
// allows only the picoliter to which a measure is rounded.
fn expect_in_proportion(amounts: [Int], capacities: [Int], lines: [Line], ms: Int) {
  total = amounts.sum()
  var layout = Layout { liquids: amounts.map(_ => Liquid { name: "" }) }
  var stock = Place { name: "", kind: :vessel, capacity: total }
  for liquid, amount in amounts { stock.holds.push((liquid, amount)) }
  layout.places.push(stock)
  for capacity in capacities {
    layout.places.push(Place { name: "", kind: :vessel, capacity })
  }

  first_tube = layout.places.size
  for line in lines {
    capacity = volumes[line.length]
    layout.places.push(Place { name: "", kind: :tube(line.from, line.to), capacity })
  }

  var bench = Bench(layout)
  for is_reversed in [false, true] {
    for now in 0..ms {
      for at, line in lines {
        if now % line.period == 0 {
          _ = bench.drive(first_tube + at, volumes[line.stroke], is_reversed)
        }
      }
    }

    for place in 0..bench.layout.places.size {
      for liquid, amount in amounts {
        due = F64(bench.measure(:volume(place))) * F64(amount) / F64(total)
        expect (F64(bench.measure(:liquid(liquid, place))) - due).abs() < 1.0
      }
    }
  }
}

test "a mixture stays in proportion everywhere, whatever the plumbing and the pumps" (
  others: Mixture,
  capacities: [Volume; 3],
  lines: Lines,
) {
  amounts = [10_000_000_000] + others.map(at => volumes[at]) + [20_000_000_000]
  expect_in_proportion(amounts, capacities.map(at => volumes[at]), lines, 500)
}

test "two pumps that take turns at a junction don't sort its picoliters" {
  lines = [
    Line { from: 1, to: 2, length: 0, stroke: 1, period: 1 },
    Line { from: 2, to: 3, length: 1, stroke: 1, period: 3 },
    Line { from: 2, to: 4, length: 0, stroke: 5, period: 1 },
  ]
  amounts = List.filled(each(3, 20), 10_000_000_000)
  expect_in_proportion(amounts, [1, 1_000_000, 7], lines, 100_000)
}

test "a perfect dose of a mixture meets its goals, and doesn't keep losing them" {
  text = """
    liquid water
    liquid dye absorbs 2AU at 600nm
    vessel stock 250mL holds 90mL water and 10mL dye
    vessel beaker 100mL tare 50g
    tube feed from stock to beaker
    pump pump on feed max 70mL/min
    goal dye in beaker = 0.5mL
    goal share of dye in beaker = 10%
    goal absorbance of beaker at 600nm = 0.2AU
    """
  var lab = lab_of(text)
  say(edit lab, "pump", ["DOSE 5"])
  come_to_rest(edit lab)
  expect verdict.passes(lab, :exited(0))
  expect verdict.report(lab, :exited(0)).contains("met     dye in beaker = 0.5mL (ended at 0.5 mL)")
  expect not lab.take_transcript().contains("lost at")
}

type Percent = Int where 1 <= it <= 99
type Rate = Int where 30 <= it <= 600
type Tenths = Int where 1 <= it <= 20

test "any perfect dose passes, and one that's a microliter over doesn't" (
  percent: Percent,
  rate: Rate,
  tenths: Tenths,
) {
  text = """
    liquid water
    liquid dye density 1.5g/mL absorbs 2AU at 600nm
    vessel stock 250mL holds {100 - percent}mL water and {percent}mL dye
    vessel beaker 100mL
    tube feed from stock to beaker
    pump pump on feed max {rate}mL/min
    goal dye in beaker = {tenths * percent}uL
    goal mass of beaker = {tenths * (1000 + 5 * percent)}e-1mg
    goal share of dye in beaker = {percent}%
    goal absorbance of beaker at 600nm = {20 * percent}mAU
    """
  for microliters_over in [0, 1] {
    var lab = lab_of(text)
    say(edit lab, "pump", ["DOSE {100 * tenths + microliters_over}e-3"])
    come_to_rest(edit lab)
    expect verdict.passes(lab, :exited(0)) == (microliters_over == 0)
  }
}
