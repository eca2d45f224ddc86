pub fn area(west: Line, east: Line, south: Line, north: Line) -> Area {
  Area { x: Span { low: west, high: east }, y: Span { low: south, high: north } }
}

fn nested(nest: Area) -> Layout {
  outer = Grid { parent: none, ratio: 1, area: area(0, 40, 0, 30) }
  Layout { grids: [outer, Grid { parent: 0, ratio: 3, area: nest }] }
}

fn flaws(nest: Area) -> List<Flaw> { nested(nest).faults(5).map(fault => fault.flaw) }

test "a nest may come exactly as close as the margin" { expect flaws(area(15, 105, 15, 75)) == [] }

test "a nest that's too close names its side" {
  expect flaws(area(12, 105, 15, 75)) == [:too_close(:west, 4)]
  expect flaws(area(15, 108, 15, 75)) == [:too_close(:east, 4)]
  expect flaws(area(15, 105, -6, 75)) == [:too_close(:south, -2)]
  expect flaws(area(15, 105, 15, 90)) == [:too_close(:north, 0)]
}

test "a nest can't end inside a cell of its parent" {
  expect flaws(area(15, 104, 15, 75)) == [:partial_cells]
  expect flaws(area(15, 105, 15, 73)) == [:partial_cells]
}

// Grid 0 holds 1 and 3, and grid 1 holds 2.
fn family() -> Layout {
  Layout {
    grids: [
      Grid { parent: none, ratio: 1, area: area(0, 60, 0, 40) },
      Grid { parent: 0, ratio: 3, area: area(30, 90, 30, 90) },
      Grid { parent: 1, ratio: 5, area: area(200, 300, 200, 300) },
      Grid { parent: 0, ratio: 2, area: area(80, 100, 20, 40) },
    ],
  }
}

const fixed = Rules { margin: 5 }
const growing = Rules { margin: 5, may_grow: true }

fn areas(layout: Layout) -> List<Area> { layout.grids.map(grid => grid.area) }

test "moving a grid leaves its nest and its neighbor alone" {
  moved = family().with_moved(1, area(8, 25, 11, 35), fixed)
  var expected = areas(family())
  expected[1] = area(24, 75, 33, 105)
  expect areas(moved) == expected
}

test "a grid can't be moved away from its nest, even if parents may grow" {
  obstacle = Obstacle.misfit(Fault { nest: 2, parent: 1, flaw: :too_close(:west, 4) })
  expect family().with_moved(1, area(12, 30, 10, 30), each(fixed, growing)) fails obstacle
}

test "parents grow only when allowed, and only on the sides that need it" {
  wanted = area(10, 60, 40, 60)
  expect family().with_moved(2, wanted, fixed) fails :misfit(Fault { nest: 2, parent: 1, .. })
  expect areas(family().with_moved(2, wanted, growing))
    == [area(-4, 60, 0, 40), area(3, 90, 30, 90), area(50, 300, 200, 300), area(80, 100, 20, 40)]
}

test "an outermost grid that keeps its center grows on both sides" {
  moved = family().with_moved(2, area(10, 60, 40, 60), Rules { ..growing, keeps_center: true })
  expect moved.grids[0].area == area(-4, 64, 0, 40)
}

test "an area that's too far away to count its cells is refused" {
  expect family().with_moved(2, area(0, 1 << 60, 0, 1), growing) fails :too_large
}

type Near = Int where -40 <= it <= 120
type Length = Int where 1 <= it <= 60

// Each way of taking one row of `step` cells off an area.
fn trimmed(whole: Area, step: Int) -> List<Area> {
  (x, y) = (whole.x, whole.y)
  [
    area(x.low + step, x.high, y.low, y.high),
    area(x.low, x.high - step, y.low, y.high),
    area(x.low, x.high, y.low + step, y.high),
    area(x.low, x.high, y.low, y.high - step),
  ]
}

test "growing always makes room for an innermost grid, with no row to spare" (
  west: Near,
  south: Near,
  width: Length,
  height: Length,
) {
  moved = family().with_moved(2, area(west, west + width, south, south + height), growing)
  for at in 0..2 {
    for side, smaller in trimmed(moved.grids[at].area, moved.grids[at].ratio) {
      if edges(moved.grids[at].area)[side] == edges(family().grids[at].area)[side] { continue }
      var grids = copy moved.grids
      grids[at].area = smaller
      expect not Layout { grids }.faults(5).is_empty()
    }
  }
}

fn edges(of: Area) -> List<Int> { [of.x.low, of.x.high, of.y.low, of.y.high] }

test "a new grid comes last, and may enlarge its parent" {
  added = family().with_added(3, 4, area(85, 98, 25, 35), growing)
  expect added.grids[4] == Grid { parent: 3, ratio: 4, area: area(340, 392, 100, 140) }
  expect added.grids[3].area == area(80, 104, 20, 40)
  expect added.grids[..3] == family().grids[..3]
  expect family().with_added(3, 4, area(85, 98, 25, 35), fixed) fails Obstacle.misfit(Fault {
    nest: 4,
    parent: 3,
    flaw: :too_close(:east, 2),
  })
}

test "removing a grid renumbers the parents of later ones" {
  added = family().with_added(3, 4, area(85, 95, 25, 35), fixed)
  expect added.without(2, 5).grids.map(grid => grid.parent) == [none, 0, 0, 2]
  expect added.without(4, 5) == family()
}

test "a grid that holds others can't be removed" {
  expect family().without(0, 5) fails :is_outermost
  expect family().without(1, 5) fails :has_nest(2, 1)
}

test "a faulty grid can be removed, but not left behind" {
  var grids = family().grids
  grids[3].area = area(80, 120, 20, 40)
  expect Layout { grids }.without(3, 5).grids == family().grids[..3]
  expect Layout { grids }.without(2, 5) fails :misfit(Fault { nest: 3, .. })
}

test "a new ratio recounts the grids inside at any depth, and no others" {
  deep = family().with_added(2, 2, area(220, 240, 210, 290), fixed)
  finer = deep.with_ratio(1, 6).with_moved(1, area(10, 30, 10, 30), fixed)
  expect finer.grids.map(grid => grid.ratio) == [1, 6, 5, 2, 2]
  expect areas(finer) == [
    area(0, 60, 0, 40),
    area(60, 180, 60, 180),
    area(400, 600, 400, 600),
    area(80, 100, 20, 40),
    area(880, 960, 840, 1160),
  ]
  expect finer.with_ratio(1, 3).with_moved(1, area(10, 30, 10, 30), fixed) == deep
}

test "a new ratio is refused if any edge of a nest would fall inside a new cell" {
  aligned = family().with_moved(2, area(42, 60, 42, 60), fixed)
  expect aligned.with_ratio(1, 5).grids[2].area == area(350, 500, 350, 500)

  cells = each(trimmed(area(42, 60, 42, 60), 1))
  expect family().with_moved(2, cells, fixed).with_ratio(1, 5) fails :off_lines(2, 1)
  expect aligned.with_added(2, 3, area(220, 240, 222, 240), fixed)
    .with_ratio(1, 5) fails :off_lines(4, 2)
}

test "a new ratio is refused if a nest's cells couldn't be counted" {
  var grids = family().grids
  grids[2].area = area(0, 15 << 40, 0, 15)
  expect Layout { grids }.with_ratio(1, 1 << 30) fails :too_large
}
