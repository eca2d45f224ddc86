// The geometry of nested grids, in whole cells.
//
// A grid's edges are counted in its own cells from one corner that all the grids share, and not
// from its parent's corner as in the settings file. So changing one grid can't move another.
part zoom, layout_proofs, zoom_proofs

// Far more cells than a model can run, and few enough that sums of them can't overflow.
pub type Line = Int where -(1 << 60) <= it <= 1 << 60

// The model keeps these in 32-bit integers.
pub type Ratio = Int where 1 <= it <= 0x7fff_ffff
pub type Margin = Int where 0 <= it <= 0x7fff_ffff

// The extent of a grid along one axis.
pub data Span { low: Line, high: Line } where low < high

pub data Area { x: Span, y: Span }

// `ratio` of this grid's cells lie along one cell of the grid at index `parent`. The outermost grid
// has no parent, and a ratio of 1.
pub data Grid { parent: Size?, ratio: Ratio, area: Area }

// The outermost grid comes first, and every other grid comes after its parent.
pub data Layout { grids: List<Grid> } where is_tree(grids)

pub fn is_tree(grids: [Grid]) -> Bool {
  grids.size > 0 and every at, grid in grids {
    if grid.parent is some(parent) { parent < at } else { at == 0 and grid.ratio == 1 }
  }
}

// How many of a grid's cells lie along one cell of the outermost grid.
pub spec fn scale(grids: [Grid], at: Size) -> Int {
  claim result >= 1
  decreases at

  grid = grids.get(at) else return 1
  if grid.parent is some(parent) and parent < at {
    scale(grids, parent) * grid.ratio
  } else {
    grid.ratio
  }
}

pub type Side = west | east | south | north

// Why a nest doesn't fit its parent. `gap` is in the parent's cells, and is negative if the nest
// sticks out.
pub type Flaw = partial_cells | too_close(side: Side, gap: Int)

pub data Fault { nest: Size, parent: Size, flaw: Flaw }

pub spec fn is_whole(area: Area, ratio: Ratio) -> Bool {
  area.x.low % ratio == 0
    and area.x.high % ratio == 0
    and area.y.low % ratio == 0
    and area.y.high % ratio == 0
}

pub spec fn keeps_margin(nest: Span, ratio: Ratio, parent: Span, margin: Margin) -> Bool {
  (parent.low + margin) * ratio <= nest.low and nest.high <= (parent.high - margin) * ratio
}

// The nest covers a whole number of its parent's cells, and keeps the margin on every side.
pub spec fn fits_in(nest: Grid, parent: Area, margin: Margin) -> Bool {
  is_whole(nest.area, nest.ratio)
    and keeps_margin(nest.area.x, nest.ratio, parent.x, margin)
    and keeps_margin(nest.area.y, nest.ratio, parent.y, margin)
}

pub spec fn all_fit(grids: [Grid], margin: Margin) -> Bool {
  every grid in grids {
    if grid.parent is some(parent) {
      parent < grids.size and fits_in(grid, grids[parent].area, margin)
    }
  }
}

// How far a nest's edge lies inside its parent's, in the nest's cells.
pub spec fn clearance(nest: Grid, parent: Area, side: Side) -> Int {
  match side {
    :west => nest.area.x.low - parent.x.low * nest.ratio
    :east => parent.x.high * nest.ratio - nest.area.x.high
    :south => nest.area.y.low - parent.y.low * nest.ratio
    :north => parent.y.high * nest.ratio - nest.area.y.high
  }
}

pub spec fn has_flaw(nest: Grid, parent: Area, margin: Margin, flaw: Flaw) -> Bool {
  match flaw {
    :partial_cells => not is_whole(nest.area, nest.ratio)
    :too_close(side, gap) => gap < margin and gap * nest.ratio == clearance(nest, parent, side)
  }
}

// The fault names a nest and its parent, and any side and distance in it are the true ones.
pub spec fn is_true_fault(grids: [Grid], fault: Fault, margin: Margin) -> Bool {
  fault.parent < fault.nest < grids.size
    and grids[fault.nest].parent == fault.parent
    and has_flaw(grids[fault.nest], grids[fault.parent].area, margin, fault.flaw)
    and not fits_in(grids[fault.nest], grids[fault.parent].area, margin)
}

// Returns the cells of the parent that a nest's span touches.
pub fn Span.coarsened(self, ratio: Ratio) -> Span {
  claim result.low * ratio <= @low < (result.low + 1) * ratio
  claim (result.high - 1) * ratio < @high <= result.high * ratio

  Span { low: @low.floor_div(ratio), high: -(-@high).floor_div(ratio) }
}

fn Span.is_whole(self, ratio: Ratio) -> Bool { @low % ratio == 0 and @high % ratio == 0 }

pub fn Grid.flaw(self, parent: Area, margin: Margin) -> Flaw? {
  claim (result is none) == fits_in(self, parent, margin)
  claim if result is some(flaw) { has_flaw(self, parent, margin, flaw) }

  if not @area.x.is_whole(@ratio) or not @area.y.is_whole(@ratio) { return :partial_cells }

  x = @area.x.coarsened(@ratio)
  y = @area.y.coarsened(@ratio)
  if x.low - parent.x.low < margin { return :too_close(:west, x.low - parent.x.low) }
  if parent.x.high - x.high < margin { return :too_close(:east, parent.x.high - x.high) }
  if y.low - parent.y.low < margin { return :too_close(:south, y.low - parent.y.low) }
  if parent.y.high - y.high < margin { return :too_close(:north, parent.y.high - y.high) }
  none
}

// Returns one fault for each nest that doesn't fit its parent.
pub fn Layout.faults(self, margin: Margin) -> List<Fault> {
  claim result.is_empty() == all_fit(@grids, margin)

  // No nest is missed, and none is blamed wrongly.
  claim every at, grid in @grids {
    if grid.parent is some(parent) and not fits_in(grid, @grids[parent].area, margin) {
      any fault in result { fault.nest == at }
    }
  }

  claim every fault in result { is_true_fault(@grids, fault, margin) }

  var faults = List<Fault>()
  for nest, grid in @grids {
    parent = grid.parent else continue
    if grid.flaw(@grids[parent].area, margin) is some(flaw) {
      faults.push(Fault { nest, parent, flaw })
    }
  }

  faults
}

// Why a request was refused. With `off_lines`, a nest would have an edge inside one of its parent's
// new cells.
pub type Obstacle =
  | misfit(Fault)
  | too_large
  | is_outermost
  | has_nest(nest: Size, parent: Size)
  | off_lines(nest: Size, parent: Size)

// What an edit has to respect. With `may_grow`, the grids around the edited one may be enlarged.
// With `keeps_center`, the outermost grid then grows by the same amount on opposite sides.
pub data Rules { margin: Margin, may_grow: Bool = false, keeps_center: Bool = false }

fn span_between(low: i128, high: i128) -> Span {
  require low < high

  Span {
    low: Line.of(low) else fail Obstacle.too_large,
    high: Line.of(high) else fail Obstacle.too_large,
  }
}

// Converts a span of a parent's cells to the cells of its nest.
fn Span.refined(self, ratio: Ratio) -> Span {
  claim if succeeds { result.low == @low * ratio and result.high == @high * ratio }

  span_between(i128(@low) * ratio, i128(@high) * ratio)
}

pub spec fn is_countable(cells: Area, ratio: Ratio) -> Bool {
  -(1 << 60) <= cells.x.low * ratio
    and cells.x.high * ratio <= 1 << 60
    and -(1 << 60) <= cells.y.low * ratio
    and cells.y.high * ratio <= 1 << 60
}

pub spec fn scaled(cells: Area, ratio: Ratio) -> Area {
  require is_countable(cells, ratio)

  Area {
    x: Span { low: cells.x.low * ratio, high: cells.x.high * ratio },
    y: Span { low: cells.y.low * ratio, high: cells.y.high * ratio },
  }
}

pub fn Area.refined(self, ratio: Ratio) -> Area {
  claim if is_countable(self, ratio) {
    succeeds and result == scaled(self, ratio)
  } else {
    fails :too_large
  }

  Area { x: @x.refined(ratio), y: @y.refined(ratio) }
}

pub spec fn covers(outer: Area, inner: Area) -> Bool {
  outer.x.low <= inner.x.low
    and inner.x.high <= outer.x.high
    and outer.y.low <= inner.y.low
    and inner.y.high <= outer.y.high
}

// Whether the grid at `inner` is nested in the one at `outer`, at any depth.
pub spec fn is_inside(grids: [Grid], inner: Size, outer: Size) -> Bool {
  claim if result { outer < inner }
  decreases inner

  grid = grids.get(inner) else return false
  parent = grid.parent else return false
  parent < inner and (parent == outer or is_inside(grids, parent, outer))
}

// Whether the grid at `inner` is the one at `outer`, or is inside it.
pub spec fn is_within(grids: [Grid], inner: Size, outer: Size) -> Bool {
  inner == outer or is_inside(grids, inner, outer)
}

// Returns the smallest span that holds both this one and `held` with a margin around it.
fn Span.stretched(self, held: Span, margin: Margin) -> Span {
  claim succeeds == (held.low - margin >= -(1 << 60) and held.high + margin <= 1 << 60)
  claim if succeeds {
    result.low == min(@low, held.low - margin) and result.high == max(@high, held.high + margin)
  }

  span_between(min(@low, held.low - margin), max(@high, held.high + margin))
}

// Returns the smallest span that holds this one, and has the same center as `original`.
fn Span.centered_on(self, original: Span) -> Span {
  extra = max(max(original.low - @low, @high - original.high), 0)
  span_between(original.low - extra, original.high + extra)
}

pub spec fn is_same_center(a: Area, b: Area) -> Bool {
  a.x.low + a.x.high == b.x.low + b.x.high and a.y.low + a.y.high == b.y.low + b.y.high
}

// Whether the outermost grids of two layouts have the same center.
pub fn Layout.has_center_of(self, other: Layout) -> Bool {
  claim result == is_same_center(@grids[0].area, other.grids[0].area)

  (one, another) = (@grids[0].area, other.grids[0].area)
  one.x.low + one.x.high == another.x.low + another.x.high
    and one.y.low + one.y.high == another.y.low + another.y.high
}

spec fn holds(outer: Span, inner: Span, margin: Margin) -> Bool {
  outer.low + margin <= inner.low and inner.high + margin <= outer.high
}

// The grid may grow to `area`, and `nest` would keep the margin in it.
spec fn is_room(area: Area, grid: Grid, nest: Grid, rules: Rules) -> Bool {
  covers(area, grid.area)
    and is_whole(area, grid.ratio)
    and keeps_margin(nest.area.x, nest.ratio, area.x, rules.margin)
    and keeps_margin(nest.area.y, nest.ratio, area.y, rules.margin)
    and (grid.parent is not none or not rules.keeps_center or is_same_center(area, grid.area))
}

// Returns the smallest area that this grid can grow to, so that `nest` keeps the margin in it.
fn Grid.area_around(self, nest: Grid, rules: Rules) -> Area {
  proved require @parent is not none or @ratio == 1
  claim if succeeds { is_room(result, self, nest, rules) }
  claim every other: Area {
    if is_room(other, self, nest, rules) { succeeds and covers(other, result) }
  }

  claim if fails { fails :too_large }

  prove every other: Area {
    if is_room(other, self, nest, rules) {
      holds(other.x, nest.area.x.coarsened(nest.ratio), rules.margin)
        and holds(other.y, nest.area.y.coarsened(nest.ratio), rules.margin)
    }
  }

  x = @area.x.stretched(nest.area.x.coarsened(nest.ratio), rules.margin)
  y = @area.y.stretched(nest.area.y.coarsened(nest.ratio), rules.margin)
  if @parent is none and rules.keeps_center {
    return Area { x: x.centered_on(@area.x), y: y.centered_on(@area.y) }
  }

  Area { x: x.coarsened(@ratio), y: y.coarsened(@ratio) }.refined(@ratio)
}

// The grid is as it was, or else it's around the grid at `edited` and has only grown.
pub spec fn is_kept(before: [Grid], after: [Grid], at: Size, edited: Size, may_grow: Bool) -> Bool {
  at < before.size
    and at < after.size
    and (after[at] == before[at]
      or (may_grow
        and is_inside(before, edited, at)
        and after[at].parent == before[at].parent
        and after[at].ratio == before[at].ratio
        and covers(after[at].area, before[at].area)))
}

pub spec fn fits_at(grids: [Grid], at: Size, margin: Margin) -> Bool {
  at < grids.size
    and if grids[at].parent is some(parent) {
      parent < grids.size and fits_in(grids[at], grids[parent].area, margin)
    } else {
      true
    }
}

// `grown` is one way to enlarge the grids around the edited one, so that it and they all fit.
pub spec fn makes_room(asked: [Grid], grown: [Grid], edited: Size, rules: Rules) -> Bool {
  0 < asked.size == grown.size
    and (not rules.keeps_center or is_same_center(grown[0].area, asked[0].area))
    and every at in 0..asked.size { is_kept(asked, grown, at, edited, true) }
    and every at in 0..asked.size {
      if is_within(asked, edited, at) { fits_at(grown, at, rules.margin) }
    }
}

pub spec fn covers_each(outer: [Grid], inner: [Grid]) -> Bool {
  outer.size == inner.size and every at in 0..inner.size { covers(outer[at].area, inner[at].area) }
}

// `grown` makes room, and every other way to do that takes in all of its cells.
pub spec fn is_least_growth(asked: [Grid], grown: [Grid], edited: Size, rules: Rules) -> Bool {
  makes_room(asked, grown, edited, rules) and every other: List<Grid> {
    if makes_room(asked, other, edited, rules) { covers_each(other, grown) }
  }
}

// `after` is just what was asked for, apart from the least growth that makes room, if that's
// allowed.
pub spec fn is_as_asked(after: [Grid], asked: [Grid], edited: Size, rules: Rules) -> Bool {
  if rules.may_grow { is_least_growth(asked, after, edited, rules) } else { after == asked }
}

// No grids whose cells can be counted would make room.
pub spec fn has_no_room(asked: [Grid], edited: Size, rules: Rules) -> Bool {
  every other: List<Grid> { not makes_room(asked, other, edited, rules) }
}

// Enlarges each grid around the one at `index` as far as it needs, from the inside out.
fn Layout.with_room_for(self, index: Size, rules: Rules) -> Layout {
  require index < @grids.size
  proved require is_whole(@grids[index].area, @grids[index].ratio)
  claim if succeeds { is_least_growth(@grids, result.grids, index, rules) }
  claim if fails { fails :too_large and has_no_room(@grids, index, rules) }

  var grids = copy @grids, nest = index
  while grids[nest].parent is some(parent) {
    // The walk only reaches grids around the edited one, so only those can change.
    invariant nest == index or is_inside(@grids, index, nest)

    invariant not rules.keeps_center or is_same_center(grids[0].area, @grids[0].area)
    invariant is_whole(grids[nest].area, grids[nest].ratio)
    invariant every at in nest + 1..grids.size {
      if is_within(@grids, index, at) {
        fits_at(grids, at, rules.margin) and grids[at].parent is some(above) and above >= nest
      }
    }

    invariant every other: List<Grid> {
      if makes_room(@grids, other, index, rules) { covers_each(other, grids) }
    }

    proof parent_is_around(@grids, index, nest, parent)
    prove every at in parent + 1..nest { not is_within(@grids, index, at) } by {
      path_is_a_chain(@grids, index, nest, at)
    }

    prove every other: List<Grid> {
      if makes_room(@grids, other, index, rules) {
        is_room(other[parent].area, grids[parent], grids[nest], rules)
      }
    }

    grids[parent].area = grids[parent].area_around(grids[nest], rules)
    nest = parent
  }

  Layout { grids }
}

fn Layout.refuse_faults(self, margin: Margin) {
  claim succeeds == all_fit(@grids, margin)
  claim if fails obstacle {
    obstacle is :misfit(fault) and is_true_fault(@grids, fault, margin)
  }

  if @faults(margin).first() is some(fault) { fail Obstacle.misfit(fault) }
}

// Returns one of the faults as they stand. It prefers a nest that still wouldn't fit if the grids
// around the one at `index` grew, so that the user isn't sent to try that for nothing.
fn Layout.worst_fault(self, index: Size, rules: Rules) -> Fault? {
  require index < @grids.size
  proved require is_whole(@grids[index].area, @grids[index].ratio)
  claim (result is none) == all_fit(@grids, rules.margin)
  claim if result is some(fault) { is_true_fault(@grids, fault, rules.margin) }

  faults = @faults(rules.margin)
  first = try faults.first()
  grown = @with_room_for(index, rules) catch _ { return first }
  lasting = grown.faults(rules.margin).first() else return first
  faults.first_where(fault => fault.nest == lasting.nest) else first
}

pub spec fn with_area(grids: [Grid], index: Size, area: Area) -> [Grid] {
  require index < grids.size

  grids.with_item_at(index, Grid { ..grids[index], area })
}

// The obstacle really keeps the grids from being as asked. If parents may grow, a fault is one
// that's left once they've grown as far as the edited grid needs.
pub spec fn is_in_the_way(obstacle: Obstacle, asked: [Grid], edited: Size, rules: Rules) -> Bool {
  match obstacle {
    :misfit(fault) if rules.may_grow => any grown: List<Grid> {
      is_least_growth(asked, grown, edited, rules) and is_true_fault(grown, fault, rules.margin)
    }
    :misfit(fault) => is_true_fault(asked, fault, rules.margin)
    :too_large => rules.may_grow and has_no_room(asked, edited, rules)
    :is_outermost | :has_nest(_, _) | :off_lines(_, _) => false
  }
}

// Returns the layout in which the grid at `index` covers `cells`, which are its parent's cells, or
// its own if it's the outermost.
pub fn Layout.with_moved(self, index: Size, cells: Area, rules: Rules) -> Layout {
  require index < @grids.size
  claim if succeeds { all_fit(result.grids, rules.margin) }
  claim if succeeds and is_countable(cells, @grids[index].ratio) {
    spec asked = with_area(@grids, index, scaled(cells, @grids[index].ratio))
    is_as_asked(result.grids, asked, index, rules)
  }

  // A move that fits is accepted just as it is, and a refusal names what's really in the way.
  claim if is_countable(cells, @grids[index].ratio) {
    spec asked = with_area(@grids, index, scaled(cells, @grids[index].ratio))
    if all_fit(asked, rules.margin) { succeeds and result.grids == asked }
  }

  claim if fails obstacle and is_countable(cells, @grids[index].ratio) {
    is_in_the_way(
      obstacle,
      with_area(@grids, index, scaled(cells, @grids[index].ratio)),
      index,
      rules,
    )
  }

  claim if not is_countable(cells, @grids[index].ratio) { fails :too_large }

  // Among grids that fit and may grow, a grid without nests always finds room.
  claim if rules.may_grow
      and (every at in 0..@grids.size { at == index or fits_at(@grids, at, rules.margin) })
      and every grid in @grids { grid.parent != index } {
    never fails Obstacle.misfit(_)
  }

  var grids = copy @grids
  grids[index].area = cells.refined(grids[index].ratio)
  asked = Layout { grids }
  if not rules.may_grow {
    if asked.worst_fault(index, rules) is some(fault) { fail Obstacle.misfit(fault) }
    return asked
  }

  proof if all_fit(asked.grids, rules.margin) { no_needless_growth(asked.grids, index, rules) }
  grown = asked.with_room_for(index, rules)
  prove every at in 0..@grids.size {
    if at == index or fits_at(asked.grids, at, rules.margin) {
      fits_at(grown.grids, at, rules.margin)
    }
  } by {
    growth_keeps_fit(asked.grids, grown.grids, index, rules, at)
  }

  grown.refuse_faults(rules.margin)
  grown
}

// Returns the layout with one more grid at its end, which covers `cells` of the grid at `parent`.
pub fn Layout.with_added(self, parent: Size, ratio: Ratio, cells: Area, rules: Rules) -> Layout {
  require parent < @grids.size
  claim if succeeds { all_fit(result.grids, rules.margin) }
  claim if succeeds and is_countable(cells, ratio) {
    spec asked = @grids + [Grid { parent, ratio, area: scaled(cells, ratio) }]
    is_as_asked(result.grids, asked, @grids.size, rules)
  }

  // A grid that fits is added just as it is, and a refusal names what's really in the way.
  claim if is_countable(cells, ratio) {
    spec asked = @grids + [Grid { parent, ratio, area: scaled(cells, ratio) }]
    if all_fit(asked, rules.margin) { succeeds and result.grids == asked }
  }

  claim if fails obstacle and is_countable(cells, ratio) {
    is_in_the_way(
      obstacle,
      @grids + [Grid { parent, ratio, area: scaled(cells, ratio) }],
      @grids.size,
      rules,
    )
  }

  claim if not is_countable(cells, ratio) { fails :too_large }

  // In a sound layout whose parents may grow, a new grid always finds room.
  claim if rules.may_grow and all_fit(@grids, rules.margin) { never fails Obstacle.misfit(_) }

  grids = @grids + [Grid { parent, ratio, area: cells }]

  Layout { grids }.with_moved(@grids.size, cells, rules)
}

// Returns the index that a grid has once the one at `removed` is gone.
fn index_without(index: Size, removed: Size) -> Size {
  if index > removed { index - 1 } else { index }
}

// Every other grid keeps its ground, its cells and its parent.
pub spec fn is_without(after: [Grid], before: [Grid], index: Size) -> Bool {
  after.size == before.size - 1 and every at, grid in after {
    was = before[if at < index { at } else { at + 1 }]
    grid.area == was.area and grid.ratio == was.ratio and match grid.parent {
      some(parent) => was.parent == (if parent < index { parent } else { parent + 1 })
      none => was.parent is none
    }
  }
}

// Any nest that has none of its own can be removed, as long as the other grids fit.
pub spec fn is_removable(grids: [Grid], index: Size, margin: Margin) -> Bool {
  index > 0 and every at in 0..grids.size {
    grids[at].parent != index and (at == index or fits_at(grids, at, margin))
  }
}

pub spec fn prevents_removal(
  obstacle: Obstacle,
  grids: [Grid],
  index: Size,
  margin: Margin,
) -> Bool {
  match obstacle {
    :is_outermost => index == 0
    :has_nest(nest, parent) => parent == index and nest < grids.size and grids[nest].parent == index
    :misfit(fault) => fault.nest != index and is_true_fault(grids, fault, margin)
    :too_large | :off_lines(_, _) => false
  }
}

// Returns the layout without the grid at `index`. The later grids move down one place.
pub fn Layout.without(self, index: Size, margin: Margin) -> Layout {
  require index < @grids.size
  claim if succeeds {
    result.grids.size == @grids.size - 1 and all_fit(result.grids, margin)
  }

  claim if succeeds { is_without(result.grids, @grids, index) }
  claim succeeds == is_removable(@grids, index, margin)
  claim if fails obstacle { prevents_removal(obstacle, @grids, index, margin) }

  if index == 0 { fail Obstacle.is_outermost }
  if @grids.find_where(grid => grid.parent == index) is some(nest) {
    fail Obstacle.has_nest(nest, index)
  }

  // This comes before the renumbering, so that a fault names the grids as the file does.
  if @faults(margin).first_where(fault => fault.nest != index) is some(fault) {
    fail Obstacle.misfit(fault)
  }

  var grids = @grids.map(grid => Grid {
    ..grid,
    parent: grid.parent.map(parent => index_without(parent, index)),
  })

  _ = grids.remove(index)
  Layout { grids }
}
