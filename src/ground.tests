import ./layout { Grid }

fn extent(low: Int, high: Int) -> Extent { Extent { low: Fraction(low), high: Fraction(high) } }

fn thirds() -> Axis {
  Axis { corner: Fraction(-50_000), cell: Fraction(10_000, 3) }
}

test "an edge on a line stays there, and any other moves outward" {
  expect thirds().snapped(extent(-40_000, 10_000)) == Span { low: 3, high: 18 }
  expect thirds().snapped(extent(-40_001, 10_001)) == Span { low: 2, high: 19 }
  expect thirds().snapped(extent(-50_002, -50_001)) == Span { low: -1, high: 0 }
}

test "snapping covers the wanted ground, with no cell to spare" (
  corner: i16,
  cell: u8,
  ratio: u8,
  low: i16,
  length: u16,
) {
  (size, parts, high) = (Int(cell) + 1, Int(ratio) + 1, Int(low) + length + 1)
  span = Axis { corner: Fraction(corner), cell: Fraction(size, parts) }.snapped(extent(low, high))
  expect span.low * size <= (Int(low) - corner) * parts < (span.low + 1) * size
  expect (span.high - 1) * size < (high - corner) * parts <= span.high * size
}

test "the edges that are written snap back to the same cells" (low: i32, length: u8, ratio: u32) {
  axis = thirds().refined(Int(ratio) % 1_000_000 + 1)
  span = Span { low, high: Int(low) + length + 1 }
  (west, east) = axis.extent(span).edge_texts(axis.cell)
  written = Extent {
    low: fraction.parse(west) else panic("it's a number"),
    high: fraction.parse(east) else panic("it's a number"),
  }

  expect axis.snapped(written) == span
}

test "a nest's cells divide its parent's" {
  square = Area { x: Span { low: 6, high: 12 }, y: Span { low: 0, high: 6 } }
  grids = [
    Grid { parent: none, ratio: 1, area: square },
    Grid { parent: 0, ratio: 2, area: square },
  ]
  found = footprints(Layout { grids }, Lattice { x: thirds(), y: thirds() })
  expect found[0].bounds == Bounds { x: extent(-30_000, -10_000), y: extent(-50_000, -30_000) }
  expect found[1].bounds == Bounds { x: extent(-40_000, -30_000), y: extent(-50_000, -40_000) }
  expect cell_text(found[1].lattice.x.cell) == "1666.667"
}
