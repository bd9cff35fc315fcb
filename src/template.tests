import random
import ./samples { beaker, dye_bench, ml }
import ./sensor { Sensor }

fn settings(pattern: Str, command: Str) -> List<Setting>? {
  Pattern(pattern, :pump).settings_in(command)
}

expect settings("STOP", "STOP") == []
expect settings("STOP", each("STOP ", "stop", "STO", "")) is none

expect settings(`D{dose:mL}R{rate:mL/h};`, "D1.5R2e1;")
  == [Setting { number: :dose, value: 3 * ml / 2 }, Setting { number: :rate, value: 20 * ml }]

expect settings(`D {dose:mL}`, each("D ", "D x", "D nan", "D 1x")) is none
expect settings(`D {dose:mL}`, "D 1e30") == [Setting { number: :dose, value: none }]
expect settings(`{{"d":{dose:mL}}`, `{"d":1}`) == [Setting { number: :dose, value: ml }]

expect Pattern(`{pumped:mL}`, :pump) fails Mistake { message: "a command can't set `pumped`" }
expect Pattern(`{rate:g}`, :pump) fails Mistake { message: "`g` isn't a unit of flow" }
expect Pattern(each(`{rate}`, `{rate:mL/h`, `{wavelength:nm}`), :pump) fails Mistake { .. }

test "a reply is filled in from the instrument" {
  bench = dye_bench()
  var balance = Device.balance(Sensor(bench, :mass(beaker), 0, 0, random.new(1)))
  template = Template(`S {stable:S:D} {weight:g:2:8} g, {weight:mg:0}`, :balance)
  expect template.fill(edit balance, bench) == "S S    50.00 g, 50000".bytes
}

expect Template(`{running:Y:N}`, :balance) fails Mistake {
  message: "a balance has no flag called `running`",
}

expect Template(
  each(`{weight:g}`, `{weight:g:x}`, `{weight:g:2:65}`, `{rate:mL/h:1}`, `{}`),
  :balance,
) fails Mistake { .. }
