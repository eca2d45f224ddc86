pub fn area(west: Line, east: Line, south: Line, north: Line) -> Area {
  Area { x: Span { low: west, high: east }, y: Span { low: south, high: north } }
}

fn nested(nest: Area) -> Layout {
  outer = Grid { parent: none, ratio: 1, area: area(0, 40, 0, 30) }
  Layout { grids: [outer, Grid { parent: 0, ratio: 3, area: nest }] }
}

fn flaws(nest: Area) -> List<Flaw> { nested(nest).faults(5).map(fault => fault.flaw) }

test "a nest may come exactly as close as the margin" { expect flaws(area(15, 105, 15, 75)) == [] }

test "a nest that's too close names its side" {
  expect flaws(area(12, 105, 15, 75)) == [:too_close(:west, 4)]
  expect flaws(area(15, 108, 15, 75)) == [:too_close(:east, 4)]
  expect flaws(area(15, 105, -6, 75)) == [:too_close(:south, -2)]
  expect flaws(area(15, 105, 15, 90)) == [:too_close(:north, 0)]
}

test "a nest can't end inside a cell of its parent" {
  expect flaws(area(15, 104, 15, 75)) == [:partial_cells]
  expect flaws(area(15, 105, 15, 73)) == [:partial_cells]
}
