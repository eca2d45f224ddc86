// A move, an add or a remove, counted in cells, so that one claim can speak of all three.
import ./layout {
  Area, Grid, Layout, Margin, Obstacle, Ratio, Rules, Zoom, all_fit, can_zoom, holds_nothing,
  is_as_asked, is_countable, is_in_the_way, is_inside, is_removable, is_within, is_without,
  prevents_removal, prevents_zoom, scaled, with_area, zoomed,
}

// `cells` are the parent's, or the outermost grid's own. `ratio` is the one that the grid is to
// have.
pub type Change =
  | move(grid: Size, ratio: Ratio, cells: Area)
  | add(parent: Size, ratio: Ratio, cells: Area)
  | remove(grid: Size)

// The grid that's moved, added to or removed.
pub spec fn Change.named(self) -> Size {
  match self {
    :move(grid, _, _) | :add(grid, _, _) | :remove(grid) => grid
  }
}

// The grids with one placed as asked, before any grow, and that one's index. It's none for a
// remove, or if there's no such grid, or if its cells can't be counted, or if a grid inside it
// couldn't keep its ground.
pub spec fn Change.as_asked(self, grids: [Grid]) -> ([Grid], Size)? {
  match self {
    :move(grid, ratio, cells) if can_zoom(grids, grid, ratio) and is_countable(cells, ratio) =>
      (with_area(zoomed(grids, grid, ratio), grid, scaled(cells, ratio)), grid)
    :add(parent, ratio, cells)
      if parent < grids.size <= Size.max_items() and is_countable(cells, ratio) =>
        (grids + [Grid { parent, ratio, area: scaled(cells, ratio) }], grids.size)
    else => none
  }
}

// Every grid would fit after this change, with none enlarged.
pub spec fn Change.fits(self, grids: [Grid], margin: Margin) -> Bool {
  if self is :remove(grid) { return is_removable(grids, grid, margin) }
  @as_asked(grids) is some((asked, _)) and all_fit(asked, margin)
}

// `after` is what this change makes of the grids, under these rules.
pub spec fn Change.leads_to(self, after: [Grid], grids: [Grid], rules: Rules) -> Bool {
  if self is :remove(grid) { return is_without(after, grids, grid) }
  (asked, edited) = @as_asked(grids) else return false
  is_as_asked(after, asked, edited, rules)
}

pub spec fn Change.is_blocked_by(self, obstacle: Obstacle, grids: [Grid], rules: Rules) -> Bool {
  if self is :remove(grid) { return prevents_removal(obstacle, grids, grid, rules.margin) }
  if self is :move(grid, ratio, _) and not can_zoom(grids, grid, ratio) {
    return prevents_zoom(obstacle, grids, grid, ratio)
  }

  (asked, edited) = @as_asked(grids) else return obstacle is :too_large
  is_in_the_way(obstacle, asked, edited, rules)
}

// The change names one of these grids, and gives the outermost no ratio but its own.
pub spec fn Change.suits(self, grids: [Grid]) -> Bool {
  @named() < grids.size and (self is not :move(0, ratio, _) or ratio == 1)
}

// Returns how each grid's cells change. Only a new ratio changes any.
pub fn Change.zooms(self, before: Layout) -> List<Zoom> {
  claim result.size == before.grids.size and every at, zoom in result {
    if self is :move(grid, ratio, _) and is_within(before.grids, at, grid) {
      grid < before.grids.size and zoom == Zoom { from: before.grids[grid].ratio, to: ratio }
    } else {
      zoom.from == zoom.to
    }
  }

  same = Zoom { from: 1, to: 1 }
  :move(grid, ratio, _) = self else return List.filled(before.grids.size, same)
  zoom = Zoom { from: before.grids[grid].ratio, to: ratio }
  before.family_of(grid).map(is_reached => if is_reached { zoom } else { same })
}

pub fn Change.applied_to(self, before: Layout, rules: Rules) -> Layout {
  proved require @suits(before.grids)
  claim if succeeds {
    all_fit(result.grids, rules.margin) and @leads_to(result.grids, before.grids, rules)
  }

  claim if @fits(before.grids, rules.margin) { succeeds }
  claim if fails obstacle { @is_blocked_by(obstacle, before.grids, rules) }

  // Among grids that fit and may grow, one without nests finds room at any ratio.
  spec is_innermost = every grid in before.grids { grid.parent != @named() }
  claim if self is :move(_, _, _)
      and is_innermost
      and rules.may_grow
      and all_fit(before.grids, rules.margin) {
    not fails Obstacle.misfit(_) and not fails Obstacle.off_lines(_, _)
  }

  prove every at in 0..before.grids.size {
    if is_innermost { not is_inside(before.grids, at, @named()) }
  } by {
    holds_nothing(before.grids, @named(), at)
  }

  match self {
    :move(grid, ratio, cells) => before.with_ratio(grid, ratio).with_moved(grid, cells, rules)
    :add(parent, ratio, cells) => before.with_added(parent, ratio, cells, rules)
    :remove(grid) => before.without(grid, rules.margin)
  }
}
