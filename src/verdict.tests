import ./driving { come_to_rest, lab_of, lab_with, say, wait, write }

test "the report says which cues fired" {
  var lab = lab_with("at 1s garble scale\nwhen spilled > 0mL then finish")
  write(edit lab, "pump", "DOSE 2\r")
  come_to_rest(edit lab, 10_000)
  expect report(lab, :finished).ends_with(
    "fired   at 1s garble scale (at 1.000 s)\nunused  when spilled > 0mL then finish\nPASS\n"
  )
}

test "the report says when the bench was held up" {
  var lab = lab_with("")
  for real_time in [250, 3000, 3001, 3002] {
    lab.note_lag(real_time)
    wait(edit lab, 250)
  }

  lab.run_until(5000)
  lab.note_lag(5251)
  expect lab.hold_ups == [(250, 3002), (5000, 5251)]
  expect lab.take_transcript().lines() == [
    "    0.250  run        was held up, and is 2.750 s behind",
    "    5.000  run        was held up, and is 0.251 s behind",
  ]
  expect report(lab, :finished).contains("late    the bench was held up from 0.250 s to 3.002 s, ")
}

const dense_dye = """
  liquid dye density 1.05g/mL
  vessel stock 250mL holds 200mL dye
  vessel beaker 100mL tare 50g
  tube feed from stock to beaker
  pump pump on feed

  """

test "a `when` strikes though a stroke steps over its range" {
  lines = """
    when mass of beaker = {each("50.2g", "50.2g +- 0.1mg")} then jam pump
    goal dye in beaker = 0.191mL +- 0mL
    """
  var lab = lab_of(dense_dye + lines)
  say(edit lab, "pump", ["DOSE 1"])
  come_to_rest(edit lab)
  expect passes(lab, :exited(0))
}

test "a `when` strikes if a spill steps over its range, but not for starting beyond it" {
  lines = """
    at 100ms spill stock 10mL
    when volume of stock = 195mL +- 1mL then spill stock 1mL
    when volume of stock = 205mL then spill stock 20mL
    when volume of stock = 100mL then spill stock 40mL
    at 300ms finish
    goal volume of stock = 189mL +- 0mL
    """
  var lab = lab_of(dense_dye + lines)
  wait(edit lab, 300)
  expect passes(lab, :finished)
}

test "passing over a goal's range doesn't meet it" {
  var lab = lab_of(dense_dye + "goal mass of beaker = 50.2g")
  say(edit lab, "pump", ["DOSE 1"])
  come_to_rest(edit lab)
  expect not passes(lab, :exited(0)) and not lab.take_transcript().contains("met at")
}

test "a perfect dose of a mixture meets its goals, and doesn't keep losing them" {
  text = """
    liquid water
    liquid dye absorbs 2AU at 600nm
    vessel stock 250mL holds 90mL water and 10mL dye
    vessel beaker 100mL tare 50g
    tube feed from stock to beaker
    pump pump on feed max 70mL/min
    goal dye in beaker = 0.5mL
    goal share of dye in beaker = 10%
    goal absorbance of beaker at 600nm = 0.2AU
    """
  var lab = lab_of(text)
  say(edit lab, "pump", ["DOSE 5"])
  come_to_rest(edit lab)
  expect passes(lab, :exited(0))
  expect report(lab, :exited(0)).contains("met     dye in beaker = 0.5mL (ended at 0.5 mL)")
  expect not lab.take_transcript().contains("lost at")
}

test "a bare `=` allows a nanoliter or a microgram either way" {
  text = """
    liquid dye
    vessel over 10mL holds 5.000001mL dye
    vessel under 10mL tare 20g holds 4.999999mL dye
    at 100ms finish
    goal dye in over = 5mL
    goal volume of under = 5mL
    goal mass of under = 25g
    """
  var lab = lab_of(text)
  wait(edit lab, 300)
  expect passes(lab, :finished)
}

test "a bare `=` allows no more than that, and nothing if its quantity is zero" {
  text = each(
    "liquid dye\nvessel over 10mL holds 5.000001001mL dye\ngoal dye in over = 5mL",
    dense_dye + "at 50ms spill stock 0.000001uL\ngoal spilled = 0mL",
  )
  var lab = lab_of("{text}\nat 100ms finish")
  wait(edit lab, 300)
  expect not passes(lab, :finished)
}

type Percent = Int where 1 <= it <= 99
type Rate = Int where 30 <= it <= 600
type Tenths = Int where 1 <= it <= 20

test "any perfect dose passes, and one that's a microliter over doesn't" (
  percent: Percent,
  rate: Rate,
  tenths: Tenths,
) {
  text = """
    liquid water
    liquid dye density 1.5g/mL absorbs 2AU at 600nm
    vessel stock 250mL holds {100 - percent}mL water and {percent}mL dye
    vessel beaker 100mL
    tube feed from stock to beaker
    pump pump on feed max {rate}mL/min
    goal dye in beaker = {tenths * percent}uL
    goal mass of beaker = {tenths * (1000 + 5 * percent)}e-1mg
    goal share of dye in beaker = {percent}%
    goal absorbance of beaker at 600nm = {20 * percent}mAU
    """
  for microliters_over in [0, 1] {
    var lab = lab_of(text)
    say(edit lab, "pump", ["DOSE {100 * tenths + microliters_over}e-3"])
    come_to_rest(edit lab)
    expect passes(lab, :exited(0)) == (microliters_over == 0)
  }
}
