// The geometry of nested grids, in whole cells.
//
// A grid's edges are counted in its own cells from one corner that all the grids share, and not
// from its parent's corner as in the settings file. So changing one grid can't move another.

// Far more cells than a model can run, and few enough that sums of them can't overflow.
pub type Line = Int where -(1 << 60) <= it <= 1 << 60

// The model keeps these in 32-bit integers.
pub type Ratio = Int where 1 <= it <= 0x7fff_ffff
pub type Margin = Int where 0 <= it <= 0x7fff_ffff

// The extent of a grid along one axis.
pub data Span { low: Line, high: Line } where low < high

pub data Area { x: Span, y: Span }

// `ratio` of this grid's cells lie along one cell of the grid at index `parent`. The outermost grid
// has no parent, and a ratio of 1.
pub data Grid { parent: Size?, ratio: Ratio, area: Area }

// The outermost grid comes first, and every other grid comes after its parent.
pub data Layout { grids: List<Grid> } where is_tree(grids)

pub fn is_tree(grids: [Grid]) -> Bool {
  grids.size > 0 and every at, grid in grids {
    if grid.parent is some(parent) { parent < at } else { at == 0 and grid.ratio == 1 }
  }
}

pub type Side = west | east | south | north

// Why a nest doesn't fit its parent. `gap` is in the parent's cells, and is negative if the nest
// sticks out.
pub type Flaw = partial_cells | too_close(side: Side, gap: Int)

pub data Fault { nest: Size, parent: Size, flaw: Flaw }

pub spec fn span_fits(nest: Span, ratio: Ratio, parent: Span, margin: Margin) -> Bool {
  nest.low % ratio == 0
    and nest.high % ratio == 0
    and (parent.low + margin) * ratio <= nest.low
    and nest.high <= (parent.high - margin) * ratio
}

// The nest covers a whole number of its parent's cells, and keeps the margin on every side.
pub spec fn fits_in(nest: Grid, parent: Area, margin: Margin) -> Bool {
  span_fits(nest.area.x, nest.ratio, parent.x, margin)
    and span_fits(nest.area.y, nest.ratio, parent.y, margin)
}

pub spec fn all_fit(grids: [Grid], margin: Margin) -> Bool {
  every grid in grids {
    if grid.parent is some(parent) {
      parent < grids.size and fits_in(grid, grids[parent].area, margin)
    }
  }
}

// Returns the cells of the parent that a nest's span touches.
pub fn Span.coarsened(self, ratio: Ratio) -> Span {
  claim result.low * ratio <= @low < (result.low + 1) * ratio
  claim (result.high - 1) * ratio < @high <= result.high * ratio

  Span { low: @low.floor_div(ratio), high: -(-@high).floor_div(ratio) }
}

fn Span.is_whole(self, ratio: Ratio) -> Bool { @low % ratio == 0 and @high % ratio == 0 }

fn Grid.flaw(self, parent: Area, margin: Margin) -> Flaw? {
  claim (result is none) == fits_in(self, parent, margin)

  if not @area.x.is_whole(@ratio) or not @area.y.is_whole(@ratio) { return :partial_cells }

  x = @area.x.coarsened(@ratio)
  y = @area.y.coarsened(@ratio)
  if x.low - parent.x.low < margin { return :too_close(:west, x.low - parent.x.low) }
  if parent.x.high - x.high < margin { return :too_close(:east, parent.x.high - x.high) }
  if y.low - parent.y.low < margin { return :too_close(:south, y.low - parent.y.low) }
  if parent.y.high - y.high < margin { return :too_close(:north, parent.y.high - y.high) }
  none
}

// Returns one fault for each nest that doesn't fit its parent.
pub fn Layout.faults(self, margin: Margin) -> List<Fault> {
  claim result.is_empty() == all_fit(@grids, margin)

  // No grid is blamed wrongly.
  claim every fault in result {
    fault.parent < fault.nest < @grids.size
      and @grids[fault.nest].parent == fault.parent
      and not fits_in(@grids[fault.nest], @grids[fault.parent].area, margin)
  }

  var faults = List<Fault>()
  for nest, grid in @grids {
    parent = grid.parent else continue
    if grid.flaw(@grids[parent].area, margin) is some(flaw) {
      faults.push(Fault { nest, parent, flaw })
    }
  }

  faults
}
