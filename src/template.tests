import random
import ./samples { beaker, dye_bench, ml }
import ./sensor { Sensor }

fn settings(pattern: Str, command: Str) -> List<Setting>? {
  Pattern(pattern, :pump).settings_in(command)
}

expect settings("STOP", "STOP") == []
expect settings("STOP", each("STOP ", "stop", "STO", "")) is none

expect settings(`D{dose:mL}R{rate:mL/h};`, "D1.5R2e1;")
  == [Setting { number: :dose, value: 3 * ml / 2 }, Setting { number: :rate, value: 20 * ml }]

expect settings(`D {dose:mL}`, each("D ", "D x", "D nan", "D 1x")) is none
expect settings(`D {dose:mL}`, "D 1e30") == [Setting { number: :dose, value: none }]
expect settings(`{{"d":{dose:mL}}`, `{"d":1}`) == [Setting { number: :dose, value: ml }]

expect settings(`BUZ{*}`, each("BUZ", "BUZ 1 x", "BUZZ")) == []
expect settings(`BUZ{*}`, each("BU", " BUZ")) is none
expect settings(`D{dose:mL}{*}`, each("D1", "D1 mL")) == [Setting { number: :dose, value: ml }]
expect settings(`{{*}`, "x") is none

expect Pattern(each(`{*} `, `{*}{*}`, `{*}{dose:mL}`, `{*}{{`), :pump) fails Mistake {
  message: "`\{*}` can only come at the end of a command",
}

expect Pattern(`{pumped:mL}`, :pump) fails Mistake { message: "a command can't set `pumped`" }
expect Pattern(`{rate:g}`, :pump) fails Mistake { message: "`g` isn't a unit of flow" }
expect Pattern(each(`{rate}`, `{rate:mL/h`, `{wavelength:nm}`), :pump) fails Mistake { .. }

test "a reply is filled in from the instrument" {
  bench = dye_bench()
  var balance = Device.balance(Sensor(bench, :mass(beaker), 0, 0, random.new(1)))
  template = Template(`S {stable:S:D} {weight:g:2:8} g, {weight:mg:0}`, :balance)
  expect template.fill(edit balance, bench) == "S S    50.00 g, 50000".bytes
}

expect Template(`{running:Y:N}`, :balance) fails Mistake {
  message: "a balance has no flag called `running`",
}

expect Template(
  each(`{weight:g}`, `{weight:g:x}`, `{weight:g:2:65}`, `{rate:mL/h:1}`, `{}`, `{*}`),
  :balance,
) fails Mistake { .. }

// What a balance that reads this many milligrams puts in a field of this width.
fn weight_field(milligrams: F64, width: Str) -> Text {
  bench = dye_bench()
  var sensor = Sensor(bench, :mass(beaker), 0, 0, random.new(1))
  sensor.set_zero()
  sensor.offset = Unit.milligram.amount(milligrams) else panic("it's small")
  sensor.tick(bench)
  var balance = Device.balance(sensor)
  Template("\{weight:g:3:{width}}", :balance).fill(edit balance, bench).utf8_lossy()
}

test "a width can ask for a sign, and for zeros after it" {
  (milligrams, fields) = each(
    (12_500.0, "   12.500|  +12.500|00012.500|+0012.500"),
    (-12_500.0, "  -12.500|  -12.500|-0012.500|-0012.500"),
    (-0.4, "    0.000|   +0.000|00000.000|+0000.000"),
  )
  expect ["9", "+9", "09", "+09"].map(width => weight_field(milligrams, width)).join("|") == fields
}

// A number is never cut short.
expect weight_field(12_500.0, each("0", "00", "2", "02", "06")) == "12.500"
expect weight_field(12_500.0, each("+0", "+00", "+2", "+02", "+07")) == "+12.500"
expect weight_field(-12_500.0, each("0", "+0", "02", "+02")) == "-12.500"

expect weight_field(0.0, each("", "+", "0+9", "++9", "-9", "+-9", "+065")) fails Mistake { .. }
