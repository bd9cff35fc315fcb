// Pumping never separates a mixture.
import ./driving { pump, say }
import ./lab { Lab }
import ./scenario

test "a perfect dose of three liquids meets its goals, however slow" {
  (rate, dose, third) = each(("1mL/min", "3", "1mL"), ("3uL/h", "0.0003", "0.1uL"))
  var lab = Lab(scenario.parse("""
    liquid water
    liquid red
    liquid blue
    vessel stock 30mL holds 10mL water and 10mL red and 10mL blue
    vessel beaker 50mL
    tube feed from stock to beaker
    pump pump on feed max {rate}
    goal water in beaker = {third}
    goal red in beaker = {third}
    goal blue in beaker = {third}
    """))
  say(edit lab, pump, ["DOSE {dose}"])
  lab.run_on(600_000)
  expect lab.meets_goals()
}
