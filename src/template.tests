import random
import ./samples { beaker, dye_bench, ml }
import ./sensor { Sensor }

fn numbers(pattern: Str, command: Str) -> List<Given>? {
  Pattern(pattern, :pump).numbers_in(command)
}

expect numbers("STOP", "STOP") == []
expect numbers("STOP", each("STOP ", "stop", "STO", "")) is none

expect numbers(`D{dose:mL}R{rate:mL/h};`, "D1.5R2e1;")
  == [:number(:dose, 3 * ml / 2), :number(:rate, 20 * ml)]

expect numbers(`D {dose:mL}`, each("D ", "D x", "D nan", "D 1x")) is none
expect numbers(`D {dose:mL}`, "D 1e30") == [:number(:dose, none)]
expect numbers(`{{"d":{dose:mL}}`, `{"d":1}`) == [:number(:dose, ml)]

expect numbers(`BUZ{*}`, each("BUZ", "BUZ 1 x", "BUZZ")) == []
expect numbers(`BUZ{*}`, each("BU", " BUZ")) is none
expect numbers(`D{dose:mL}{*}`, each("D1", "D1 mL")) == [:number(:dose, ml)]
expect numbers(`{{*}`, "x") is none

expect Pattern(each(`{*} `, `{*}{*}`, `{*}{dose:mL}`, `{*}{{`), :pump) fails Mistake {
  message: "`\{*}` can only come at the end of a command",
}

expect Pattern(`{pumped:mL}`, :pump) fails Mistake { message: "a command can't set `pumped`" }
expect Pattern(`{rate:g}`, :pump) fails Mistake { message: "`g` isn't a unit of flow" }
expect Pattern(each(`{rate}`, `{rate:mL/h`, `{wavelength:nm}`), :pump) fails Mistake { .. }

test "a reply is filled in from the instrument" {
  bench = dye_bench()
  var balance = Device.balance(Sensor(bench, :mass(beaker), 0, 0, random.new(1)))
  template = Template(`S {stable:S:D} {weight:g:2:8} g, {weight:mg:0}`, :balance)
  expect template.fill(edit balance, [], bench) == "S S    50.00 g, 50000".bytes
}

expect Template(`{running:Y:N}`, :balance) fails Mistake {
  message: "a balance has no flag called `running`",
}

expect Template(
  each(`{weight:g}`, `{weight:g:x}`, `{weight:g:2:65}`, `{rate:mL/h:1}`, `{}`, `{*}`),
  :balance,
) fails Mistake { .. }

// What a balance that reads this many milligrams puts in a field of this width.
fn weight_field(milligrams: F64, width: Str) -> Text {
  bench = dye_bench()
  var sensor = Sensor(bench, :mass(beaker), 0, 0, random.new(1))
  sensor.set_zero(bench)
  sensor.offset = Unit.milligram.amount(milligrams) else panic("it's small")
  sensor.tick(bench)
  var balance = Device.balance(sensor)
  Template("\{weight:g:3:{width}}", :balance).fill(edit balance, [], bench).utf8_lossy()
}

test "a width can ask for a sign, and for zeros after it" {
  (milligrams, fields) = each(
    (12_500.0, "   12.500|  +12.500|00012.500|+0012.500"),
    (-12_500.0, "  -12.500|  -12.500|-0012.500|-0012.500"),
    (-0.4, "    0.000|   +0.000|00000.000|+0000.000"),
  )
  expect ["9", "+9", "09", "+09"].map(width => weight_field(milligrams, width)).join("|") == fields
}

// A number is never cut short.
expect weight_field(12_500.0, each("0", "00", "2", "02", "06")) == "12.500"
expect weight_field(12_500.0, each("+0", "+00", "+2", "+02", "+07")) == "+12.500"
expect weight_field(-12_500.0, each("0", "+0", "02", "+02")) == "-12.500"

expect weight_field(0.0, each("", "+", "0+9", "++9", "-9", "+-9", "+065")) fails Mistake { .. }
