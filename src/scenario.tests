import ./bench { Band, Bench }
import ./samples { gram, ml }

const plumbing = """
  liquid water
  liquid dye density 1.2g/mL absorbs 10AU at 630nm absorbs 1 AU at 410 nm width 20nm
  vessel stock 100mL holds 90mL dye and 10mL water  # nearly neat
  vessel beaker 50mL tare 30g
  tube feed from stock to beaker volume 1mL holds 1mL dye

  """

test "a whole bench is read" {
  scenario = parse(
    plumbing + """
      seed 7
      protocol terse for balance
        on "W" reply "\{weight:g:1}"
      end
      pump pump on feed max 5mL/min delivers 98% baud 1200 latency 20ms
      balance scale under beaker speaks terse noise 0g settle 2s
      spectrometer spec in feed at 630nm
      """
  )
  expect scenario.seed == 7
  expect scenario.layout.liquids[1].bands == [
    Band { peak: 10_000_000, center: 630_000, width: 40_000 },
    Band { peak: 1_000_000, center: 410_000, width: 20_000 },
  ]
  bench = Bench(scenario.layout)
  expect bench.measure(:mass(1)) == 118 * gram
  expect bench.measure(:mass(2)) == 30 * gram
  expect bench.measure(:volume(3)) == 1 * ml

  [pump, scale, spec] = scenario.instruments else panic("there are three")
  expect pump.hardware == :pump(3, 300 * ml, 980_000_000)
  expect (pump.baud, pump.latency_ms, pump.protocol.name) == (1200, 20, "pump")
  expect scale.hardware == :sensor(:mass(2), 2000, 0)
  expect scale.protocol.name == "terse"
  expect spec.hardware == :sensor(:absorbance(3, 630_000), 500, 1000)
}

fn complaint(lines: Str) -> Text {
  _ = parse(plumbing + lines) catch e { return "{e.number}: {e.message}" }
  "none"
}

expect complaint("flask a").starts_with("6: expected one of liquid, vessel, ")
expect complaint("vessel feed 1mL") == "6: the name `feed` is already in use"
expect complaint("vessel cup 1mL holds 2mL water") == "6: cup has room for only 1 mL"

expect complaint("vessel vat 1000L holds 1000L water")
  == "6: a bench can hold at most 1000 L of liquid in all"

expect complaint("vessel cup 1mL holds 1mL oil")
  == "6: expected a liquid from an earlier line, but found oil"

expect complaint("tube drain from beaker to feed")
  == "6: expected a vessel from an earlier line, but found feed"

expect complaint("pump a on feed\npump b on feed") == "7: feed already has a pump"
expect complaint("pump ../a on feed").starts_with("6: expected a name of up to 64 letters")

expect complaint("pump a on feed speaks balance")
  == "6: expected a protocol for a pump from an earlier line, but found balance"

expect complaint("balance b under beaker noise 1AU")
  == "6: expected a mass, such as 50g, but found 1AU"

expect complaint("tube t from stock to beaker\nspectrometer s in t at 630nm")
  == "7: t has no volume, so there's never a mixture in it to measure"

expect complaint("protocol p for pump\non \"A\"") == "7: protocol p has no `end`"
expect complaint("seed 1\nseed 2") == "7: `seed` is given twice"
expect complaint("seed 1 2") == "6: expected the end of the line, but found 2"

// Bench.new relies on these, since it would panic at a place that's overfilled.
expect complaint("vessel cup 3mL holds 2mL water and 2mL dye") == "6: cup has room for only 3 mL"
expect complaint("tube t from stock to beaker holds 1uL dye") == "6: t has room for only 0 mL"

test "each goal's line makes a goal, in order, even if it's a repeat" (goals: List<(Bool, u8)>) {
  lines = goals.map(((is_always, most)) => {
    "goal {if is_always { "always" } else { "" }} dye in beaker <= {most}mL\nat 1s finish\n"
  })

  expect parse(plumbing + lines.join("")).goals.map(goal => (goal.is_always, goal.condition))
    == goals.map(((is_always, most)) => {
      (is_always, condition.Condition { measure: :liquid(1, 2), high: Int(most) * ml })
    })
}
