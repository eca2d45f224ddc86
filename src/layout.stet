// The geometry of nested grids, in whole cells.
//
// A grid's edges are counted in its own cells from one corner that all the grids share, and not
// from its parent's corner as in the settings file. So changing one grid can't move another.

// Far more cells than a model can run, and few enough that sums of them can't overflow.
pub type Line = Int where -(1 << 60) <= it <= 1 << 60

// The model keeps these in 32-bit integers.
pub type Ratio = Int where 1 <= it <= 0x7fff_ffff
pub type Margin = Int where 0 <= it <= 0x7fff_ffff

// The extent of a grid along one axis.
pub data Span { low: Line, high: Line } where low < high

pub data Area { x: Span, y: Span }

// `ratio` of this grid's cells lie along one cell of the grid at index `parent`. The outermost grid
// has no parent, and a ratio of 1.
pub data Grid { parent: Size?, ratio: Ratio, area: Area }

// The outermost grid comes first, and every other grid comes after its parent.
pub data Layout { grids: List<Grid> } where is_tree(grids)

pub fn is_tree(grids: [Grid]) -> Bool {
  grids.size > 0 and every at, grid in grids {
    if grid.parent is some(parent) { parent < at } else { at == 0 and grid.ratio == 1 }
  }
}

pub type Side = west | east | south | north

// Why a nest doesn't fit its parent. `gap` is in the parent's cells, and is negative if the nest
// sticks out.
pub type Flaw = partial_cells | too_close(side: Side, gap: Int)

pub data Fault { nest: Size, parent: Size, flaw: Flaw }

pub spec fn is_whole(area: Area, ratio: Ratio) -> Bool {
  area.x.low % ratio == 0
    and area.x.high % ratio == 0
    and area.y.low % ratio == 0
    and area.y.high % ratio == 0
}

pub spec fn keeps_margin(nest: Span, ratio: Ratio, parent: Span, margin: Margin) -> Bool {
  (parent.low + margin) * ratio <= nest.low and nest.high <= (parent.high - margin) * ratio
}

// The nest covers a whole number of its parent's cells, and keeps the margin on every side.
pub spec fn fits_in(nest: Grid, parent: Area, margin: Margin) -> Bool {
  is_whole(nest.area, nest.ratio)
    and keeps_margin(nest.area.x, nest.ratio, parent.x, margin)
    and keeps_margin(nest.area.y, nest.ratio, parent.y, margin)
}

pub spec fn all_fit(grids: [Grid], margin: Margin) -> Bool {
  every grid in grids {
    if grid.parent is some(parent) {
      parent < grids.size and fits_in(grid, grids[parent].area, margin)
    }
  }
}

// Returns the cells of the parent that a nest's span touches.
pub fn Span.coarsened(self, ratio: Ratio) -> Span {
  claim result.low * ratio <= @low < (result.low + 1) * ratio
  claim (result.high - 1) * ratio < @high <= result.high * ratio

  Span { low: @low.floor_div(ratio), high: -(-@high).floor_div(ratio) }
}

fn Span.is_whole(self, ratio: Ratio) -> Bool { @low % ratio == 0 and @high % ratio == 0 }

fn Grid.flaw(self, parent: Area, margin: Margin) -> Flaw? {
  claim (result is none) == fits_in(self, parent, margin)

  if not @area.x.is_whole(@ratio) or not @area.y.is_whole(@ratio) { return :partial_cells }

  x = @area.x.coarsened(@ratio)
  y = @area.y.coarsened(@ratio)
  if x.low - parent.x.low < margin { return :too_close(:west, x.low - parent.x.low) }
  if parent.x.high - x.high < margin { return :too_close(:east, parent.x.high - x.high) }
  if y.low - parent.y.low < margin { return :too_close(:south, y.low - parent.y.low) }
  if parent.y.high - y.high < margin { return :too_close(:north, parent.y.high - y.high) }
  none
}

// Returns one fault for each nest that doesn't fit its parent.
pub fn Layout.faults(self, margin: Margin) -> List<Fault> {
  claim result.is_empty() == all_fit(@grids, margin)

  // No nest is missed, and none is blamed wrongly.
  claim every at, grid in @grids {
    if grid.parent is some(parent) and not fits_in(grid, @grids[parent].area, margin) {
      any fault in result { fault.nest == at }
    }
  }

  claim every fault in result {
    fault.parent < fault.nest < @grids.size
      and @grids[fault.nest].parent == fault.parent
      and not fits_in(@grids[fault.nest], @grids[fault.parent].area, margin)
  }

  var faults = List<Fault>()
  for nest, grid in @grids {
    parent = grid.parent else continue
    if grid.flaw(@grids[parent].area, margin) is some(flaw) {
      faults.push(Fault { nest, parent, flaw })
    }
  }

  faults
}

// Why a request was refused.
pub type Obstacle = misfit(Fault) | too_large | is_outermost | has_nest(nest: Size, parent: Size)

// What an edit has to respect. With `may_grow`, the grids around the edited one may be enlarged.
// With `keeps_center`, the outermost grid then grows by the same amount on opposite sides.
pub data Rules { margin: Margin, may_grow: Bool = false, keeps_center: Bool = false }

fn span_between(low: i128, high: i128) -> Span {
  require low < high

  Span {
    low: Line.of(low) else fail Obstacle.too_large,
    high: Line.of(high) else fail Obstacle.too_large,
  }
}

// Converts a span of a parent's cells to the cells of its nest.
fn Span.refined(self, ratio: Ratio) -> Span {
  claim if succeeds { result.low == @low * ratio and result.high == @high * ratio }

  span_between(i128(@low) * ratio, i128(@high) * ratio)
}

pub fn Area.refined(self, ratio: Ratio) -> Area {
  claim if succeeds {
    result.x.low == @x.low * ratio and result.x.high == @x.high * ratio
  }

  claim if succeeds {
    result.y.low == @y.low * ratio and result.y.high == @y.high * ratio
  }

  Area { x: @x.refined(ratio), y: @y.refined(ratio) }
}

pub spec fn covers(outer: Area, inner: Area) -> Bool {
  outer.x.low <= inner.x.low
    and inner.x.high <= outer.x.high
    and outer.y.low <= inner.y.low
    and inner.y.high <= outer.y.high
}

// Whether the grid at `inner` is nested in the one at `outer`, at any depth.
pub spec fn is_inside(grids: [Grid], inner: Size, outer: Size) -> Bool {
  decreases inner

  grid = grids.get(inner) else return false
  parent = grid.parent else return false
  parent < inner and (parent == outer or is_inside(grids, parent, outer))
}

// Returns the smallest span that holds both this one and `held` with a margin around it.
fn Span.stretched(self, held: Span, margin: Margin) -> Span {
  span_between(min(@low, held.low - margin), max(@high, held.high + margin))
}

// Returns the smallest span that holds this one, and has the same center as `original`.
fn Span.centered_on(self, original: Span) -> Span {
  extra = max(max(original.low - @low, @high - original.high), 0)
  span_between(original.low - extra, original.high + extra)
}

// Every nest fits, except that the one at `index` may be too close to its parent's edge.
spec fn only_lacks_room(grids: [Grid], index: Size, margin: Margin) -> Bool {
  every at, grid in grids {
    if grid.parent is some(parent) {
      parent < grids.size
        and is_whole(grid.area, grid.ratio)
        and (at == index or fits_in(grid, grids[parent].area, margin))
    }
  }
}

// Returns the smallest area that this grid can grow to, so that `nest` keeps the margin in it.
fn Grid.area_around(self, nest: Grid, rules: Rules) -> Area {
  claim if succeeds { covers(result, @area) }
  claim if succeeds and @parent is not none { is_whole(result, @ratio) }
  claim if succeeds and is_whole(nest.area, nest.ratio) { fits_in(nest, result, rules.margin) }

  x = @area.x.stretched(nest.area.x.coarsened(nest.ratio), rules.margin)
  y = @area.y.stretched(nest.area.y.coarsened(nest.ratio), rules.margin)
  if @parent is none and rules.keeps_center {
    return Area { x: x.centered_on(@area.x), y: y.centered_on(@area.y) }
  }

  Area { x: x.coarsened(@ratio), y: y.coarsened(@ratio) }.refined(@ratio)
}

// The grid is as it was, or else it's around the grid at `edited` and has only grown.
pub spec fn is_kept(before: [Grid], after: [Grid], at: Size, edited: Size, may_grow: Bool) -> Bool {
  at < before.size
    and at < after.size
    and (after[at] == before[at]
      or (may_grow
        and is_inside(before, edited, at)
        and after[at].parent == before[at].parent
        and after[at].ratio == before[at].ratio
        and covers(after[at].area, before[at].area)))
}

proof fn parent_is_around(grids: [Grid], inner: Size, middle: Size, outer: Size) {
  require outer < middle < grids.size, grids[middle].parent == outer
  require inner == middle or is_inside(grids, inner, middle)
  claim is_inside(grids, inner, outer)
  decreases inner

  if inner != middle and grids[inner].parent is some(parent) {
    parent_is_around(grids, parent, middle, outer)
  }
}

// Enlarges each grid around the one at `index` as far as it needs, from the inside out.
fn Layout.with_room_for(self, index: Size, rules: Rules) -> Layout {
  require index < @grids.size
  claim if succeeds {
    result.grids.size == @grids.size
      and result.grids[index] == @grids[index]
      and every at in 0..@grids.size { is_kept(@grids, result.grids, at, index, true) }
  }

  claim never fails Obstacle.misfit(_)

  // If only the grid at `index` lacked room, nothing does now.
  claim if succeeds and only_lacks_room(@grids, index, rules.margin) {
    all_fit(result.grids, rules.margin)
  }

  var grids = copy @grids, nest = index
  while grids[nest].parent is some(parent) {
    // The walk only reaches grids around the edited one, so only those can change.
    invariant nest == index or is_inside(@grids, index, nest)

    // Each step gives one nest its room, and passes the lack of room on to its parent.
    invariant if only_lacks_room(@grids, index, rules.margin) {
      only_lacks_room(grids, nest, rules.margin)
    }

    proof parent_is_around(@grids, index, nest, parent)
    grids[parent].area = grids[parent].area_around(grids[nest], rules)
    nest = parent
  }

  Layout { grids }
}

fn Layout.refuse_faults(self, margin: Margin) {
  claim succeeds == all_fit(@grids, margin)

  if @faults(margin).first() is some(fault) { fail Obstacle.misfit(fault) }
}

// Returns one of the faults as they stand. It prefers a nest that still wouldn't fit if the grids
// around the one at `index` grew, so that the user isn't sent to try that for nothing.
fn Layout.worst_fault(self, index: Size, rules: Rules) -> Fault? {
  require index < @grids.size
  claim (result is none) == all_fit(@grids, rules.margin)

  faults = @faults(rules.margin)
  first = try faults.first()
  grown = @with_room_for(index, rules) catch _ { return first }
  lasting = grown.faults(rules.margin).first() else return first
  faults.first_where(fault => fault.nest == lasting.nest) else first
}

// Returns the layout in which the grid at `index` covers `cells`, which are its parent's cells, or
// its own if it's the outermost.
pub fn Layout.with_moved(self, index: Size, cells: Area, rules: Rules) -> Layout {
  require index < @grids.size
  claim if succeeds {
    result.grids.size == @grids.size and all_fit(result.grids, rules.margin)
  }

  claim if succeeds {
    result.grids[index] == Grid { ..@grids[index], area: cells.refined(@grids[index].ratio) }
  }

  claim if succeeds {
    every at in 0..@grids.size {
      at == index or is_kept(@grids, result.grids, at, index, rules.may_grow)
    }
  }

  // In a sound layout whose parents may grow, a grid without nests always finds room.
  claim if rules.may_grow
      and all_fit(@grids, rules.margin)
      and every grid in @grids { grid.parent != index } {
    never fails Obstacle.misfit(_)
  }

  var grids = copy @grids
  grids[index].area = cells.refined(grids[index].ratio)
  asked = Layout { grids }
  if not rules.may_grow {
    if asked.worst_fault(index, rules) is some(fault) { fail Obstacle.misfit(fault) }
    return asked
  }

  grown = asked.with_room_for(index, rules)
  grown.refuse_faults(rules.margin)
  grown
}

// Returns the layout with one more grid at its end, which covers `cells` of the grid at `parent`.
pub fn Layout.with_added(self, parent: Size, ratio: Ratio, cells: Area, rules: Rules) -> Layout {
  require parent < @grids.size
  claim if succeeds {
    result.grids.size == @grids.size + 1 and all_fit(result.grids, rules.margin)
  }

  claim if succeeds {
    result.grids[@grids.size] == Grid { parent, ratio, area: cells.refined(ratio) }
  }

  claim if succeeds {
    spec before = @grids + [Grid { parent, ratio, area: cells }]
    every at in 0..@grids.size {
      is_kept(before, result.grids, at, @grids.size, rules.may_grow)
    }
  }

  grids = @grids + [Grid { parent, ratio, area: cells }]
  Layout { grids }.with_moved(@grids.size, cells, rules)
}

// Returns the index that a grid has once the one at `removed` is gone.
fn index_without(index: Size, removed: Size) -> Size {
  if index > removed { index - 1 } else { index }
}

// Returns the layout without the grid at `index`. The later grids move down one place.
pub fn Layout.without(self, index: Size, margin: Margin) -> Layout {
  require index < @grids.size
  claim if succeeds {
    result.grids.size == @grids.size - 1 and all_fit(result.grids, margin)
  }

  // Every other grid keeps its ground, its cells and its parent.
  claim if succeeds {
    every at, grid in result.grids {
      was = @grids[if at < index { at } else { at + 1 }]
      grid.area == was.area and grid.ratio == was.ratio and match grid.parent {
        some(parent) => was.parent == (if parent < index { parent } else { parent + 1 })
        none => was.parent is none
      }
    }
  }

  if index == 0 { fail Obstacle.is_outermost }
  if @grids.find_where(grid => grid.parent == index) is some(nest) {
    fail Obstacle.has_nest(nest, index)
  }

  // This comes before the renumbering, so that a fault names the grids as the file does.
  if @faults(margin).first_where(fault => fault.nest != index) is some(fault) {
    fail Obstacle.misfit(fault)
  }

  var grids = @grids.map(grid => Grid {
    ..grid,
    parent: grid.parent.map(parent => index_without(parent, index)),
  })

  _ = grids.remove(index)
  Layout { grids }
}
