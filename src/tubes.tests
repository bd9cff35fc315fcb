// How a tube's slug of liquid moves along it.
import ./bench { Bench }
import ./driving { come_to_rest, lab_of, say }
import ./samples { beaker, dye, dye_bench, feed, ml, stock, water }
import ./scenario

test "a sample only arrives once it has crossed its tube" {
  (in_stock, in_tube, command, arrived) = each(
    (1, 0, "DOSE 2", 0),
    (1, 0, "DOSE 5", 0),
    (1, 0, "DOSE 5.5", ml / 2),
    (1, 0, "DOSE 6", ml),
    (1, 0, "RUN", ml),
    (0, 2, "DOSE 4", ml),
    (0, 5, "DOSE 1", ml),
  )
  var lab = lab_of("""
    liquid dye
    vessel stock 10mL holds {in_stock}mL dye
    vessel beaker 50mL
    tube feed from stock to beaker volume 5mL holds {in_tube}mL dye
    pump pump on feed
    """)
  say(edit lab, "pump", [command])
  come_to_rest(edit lab)
  expect lab.bench.measure(:volume(beaker)) == arrived
  expect lab.bench.measure(:volume(feed)) == (in_stock + in_tube) * ml - arrived
  expect not lab.is_moving_liquid()
}

test "a steady flow arrives once it has crossed its tube, and air pushes the rest out" {
  var bench = dye_bench(2 * ml)
  _ = bench.drive(feed, 3 * ml, false)
  expect bench.measure(:liquid(dye, beaker)) == 1 * ml
  bench.spill(stock, 100 * ml)
  expect bench.can_flow(feed, false)
  expect bench.drive(feed, 5 * ml, false).drew_air
  expect bench.measure(:liquid(dye, beaker)) == 3 * ml
  expect not bench.can_flow(feed, false)
}

// The slug is 1 mL of dye, with 2 mL of air on either side.
fn bench_with_slug_halfway() -> Bench {
  loaded = scenario.parse("""
    liquid water
    liquid dye
    vessel stock 10mL holds 1mL dye
    vessel beaker 50mL
    tube feed from stock to beaker volume 5mL
    vessel carboy 1L holds 3mL water
    """)
  var bench = Bench(loaded.layout)
  _ = bench.drive(feed, 3 * ml, false)
  bench
}

const carboy = 4

test "a slug that's drawn back crosses the air behind it first" {
  var bench = bench_with_slug_halfway()
  _ = bench.drive(feed, 5 * ml / 2, true)
  expect [stock, feed, beaker].map(at => bench.measure(:liquid(dye, at))) == [ml / 2, ml / 2, 0]
}

test "liquid that chases a slug mixes with it" {
  var bench = bench_with_slug_halfway()
  _ = bench.pour(carboy, stock, 3 * ml)
  _ = bench.drive(feed, 5 * ml, false)
  expect [dye, water].map(liquid => bench.measure(:liquid(liquid, beaker))) == [ml / 4, 3 * ml / 4]
  expect bench.measure(:volume(feed)) == 3 * ml
}

// A plain model, in which a tube is a row of cells. Each holds a milliliter of liquid or of air.
type Cell = liquid | air

// Draws a cell in at the start of the row, and returns the one that's pushed out.
fn draw_in(edit row: List<Cell>, drawn: Cell) -> Cell {
  if drawn is :liquid and row.find(:liquid) is some(slug) and slug > 0 {
    return replace(edit row[slug - 1], drawn)
  }

  row.insert(0, drawn)
  row.remove(row.size - 1)
}

type Cells = Int where 0 <= it <= 6

// 0 is the tube's `from` vessel, and 1 is its `to`.
type End = Int where 0 <= it <= 1

// A step is made in one stroke, or in 2, 4 or 8.
type Halvings = Int where 0 <= it <= 3

type Step = draw(End, Cells, Halvings) | top_up(End, Cells) | empty(End)

test "liquid leaves a tube just when its slug has reached that end" (
  slug: Cells,
  room: Cells,
  in_stock: Cells,
  steps: List<Step>,
) {
  loaded = scenario.parse("""
    liquid dye
    vessel stock 10L holds {in_stock}mL dye
    vessel beaker 10L
    tube feed from stock to beaker volume {slug + room}mL holds {slug}mL dye
    vessel carboy 9L holds 9L dye
    """)
  vessels = [stock, beaker]
  var bench = Bench(loaded.layout), held: List<Int> = [in_stock, 0]
  var row = List.filled(slug, Cell.liquid) + List.filled(room, Cell.air)
  for step in steps {
    match step {
      :draw(end, cells, halvings) => {
        strokes = 1 << halvings
        for _ in 0..strokes { _ = bench.drive(feed, cells * ml / strokes, end == 1) }
        if end == 1 { row.reverse() }
        for _ in 0..cells {
          drawn: Cell = if held[end] > 0 { :liquid } else { :air }
          if drawn is :liquid { held[end] -= 1 }
          if draw_in(edit row, drawn) is :liquid { held[1 - end] += 1 }
        }

        if end == 1 { row.reverse() }
      }
      :top_up(end, cells) => {
        _ = bench.pour(carboy, vessels[end], cells * ml)
        held[end] += cells
      }
      :empty(end) => bench.spill(vessels[end], replace(edit held[end], 0) * ml)
    }

    expect vessels.map(vessel => bench.measure(:volume(vessel))) == held.map(cells => cells * ml)
    expect bench.measure(:volume(feed)) == row.count(cell => cell is :liquid) * ml
  }
}
