import ./sketches { facings }
import ./solver { obvious_moves, shortest_plan }

test "par is the fewest moves that align each farm" {
  puzzle = stops[each(0..stops.size)].puzzle()
  expect shortest_plan(puzzle.start, puzzle.par())?.size == puzzle.par()
}

test "each map is lettered in order, and its rows are staggered" {
  stop = stops[each(0..stops.size)]
  pads = read_map(stop.map)
  expect stop.map.replace(".", "").replace("/", "") == "ABCDEFGHIJKLMNOPQRS".first_bytes(pads.size)
  expect Set.of(pads.map(pad => (pad.row + pad.column) % 2)).size == 1
}

test "the first farm's turbines all lean, and the crank that its lesson names aligns them" {
  start = stops[0].puzzle().start
  expect facings(start) == [7, 1, 7, 1, 7, 1, 7]
  expect start.after(Crank { turbine: 0, side: :right }).is_aligned()
}

test "from the sixth farm on, the obvious way is never par" {
  puzzle = stops[each(5..stops.size)].puzzle()
  expect obvious_moves(puzzle.start) > puzzle.par()
}
