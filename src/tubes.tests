// How a tube's slug of liquid moves along it.
import ./driving { pump, say }
import ./lab { Lab }
import ./samples { beaker, feed, ml }
import ./scenario

test "a sample only arrives once it has crossed its tube" {
  (in_stock, in_tube, command, arrived) = each(
    (1, 0, "DOSE 2", 0),
    (1, 0, "DOSE 5", 0),
    (1, 0, "DOSE 5.5", ml / 2),
    (1, 0, "DOSE 6", ml),
    (1, 0, "RUN", ml),
    (0, 2, "DOSE 4", ml),
    (0, 5, "DOSE 1", ml),
  )
  var lab = Lab(scenario.parse("""
    liquid dye
    vessel stock 10mL holds {in_stock}mL dye
    vessel beaker 50mL
    tube feed from stock to beaker volume 5mL holds {in_tube}mL dye
    pump pump on feed
    """))
  say(edit lab, pump, [command])
  lab.run_on(600_000)
  expect lab.bench.measure(:volume(beaker)) == arrived
  expect lab.bench.measure(:volume(feed)) == (in_stock + in_tube) * ml - arrived
  expect not lab.is_moving_liquid()
}
