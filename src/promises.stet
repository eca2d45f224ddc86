// What an edit promises its user, in the words that the claims on `edits.apply` and its steps use.
// Nothing here runs.
part of requests

// The grid that's moved, added to or removed.
pub spec fn Request.named(self) -> Size {
  match self {
    :move(grid, _, _) | :add(grid, _, _) | :remove(grid) => grid
  }
}

// The ground that a request wants covered, and the lines of cells that it's snapped to.
pub spec data Target {
  west: Fraction,
  east: Fraction,
  south: Fraction,
  north: Fraction,
  lines: Lattice,
}

// `was` has the grids before the edit. This is none for a remove, or if there's no such grid.
pub spec fn Request.target(self, was: [Footprint]) -> Target? {
  named = try was.get(@named())
  match self {
    :move(grid, edges, _) => Target {
      west: edges.west else named.bounds.x.low,
      east: edges.east else named.bounds.x.high,
      south: edges.south else named.bounds.y.low,
      north: edges.north else named.bounds.y.high,
      lines: (try was.get(named.parent else grid)).lattice,
    }
    :add(_, _, wanted) => Target {
      west: wanted.x.low,
      east: wanted.x.high,
      south: wanted.y.low,
      north: wanted.y.high,
      lines: named.lattice,
    }
    :remove(_) => none
  }
}

spec fn Target.snaps_to(self, cells: Area) -> Bool {
  @lines.x.is_snapped(cells.x, @west, @east) and @lines.y.is_snapped(cells.y, @south, @north)
}

spec fn Target.is_empty(self, direction: Direction) -> Bool {
  match direction {
    :x => @east.value().is_at_most(@west.value())
    :y => @north.value().is_at_most(@south.value())
  }
}

spec fn Target.is_in_reach(self) -> Bool {
  @lines.x.reaches(@west)
    and @lines.x.reaches(@east)
    and @lines.y.reaches(@south)
    and @lines.y.reaches(@north)
}

// The change is the request, with its ground snapped to cells.
pub spec fn Request.means(self, change: Change, was: [Footprint]) -> Bool {
  @named() == change.named() < was.size and match change {
    :move(grid, ratio, cells) => self is :move(_, _, asked_ratio)
      and ratio == (asked_ratio else was[grid].ratio)
      and @target(was) is some(target)
      and target.snaps_to(cells)
    :add(_, ratio, cells) => self is :add(_, asked_ratio, _)
      and ratio == asked_ratio
      and @target(was) is some(target)
      and target.snaps_to(cells)
    :remove(_) => self is :remove(_)
  }
}

// Whether the request is about some other grid than the one at `at`.
pub spec fn Request.leaves(self, at: Size) -> Bool { self is :add(_, _, _) or at != @named() }

pub spec fn Request.index_after(self, at: Size) -> Size {
  if self is :remove(grid) and at > grid { at - 1 } else { at }
}

// Whether the grid that's placed is nested in the one at `at`, at any depth.
pub spec fn Request.is_held_by(self, at: Size, grids: [Grid]) -> Bool {
  match self {
    :move(grid, _, _) => is_inside(grids, grid, at)
    :add(parent, _, _) => is_within(grids, parent, at)
    :remove(_) => false
  }
}

pub spec fn Request.count_after(self, count: Int) -> Int {
  match self {
    :move(_, _, _) => count
    :add(_, _, _) => count + 1
    :remove(_) => count - 1
  }
}

// It's the same parent, though that may have been renumbered.
pub spec fn Request.keeps_parent(self, was: Size?, now: Size?) -> Bool {
  if was is some(parent) { now == @index_after(parent) } else { now is none }
}

// Every other grid is still there, in the same parent, with all of its ground. It has no more,
// unless it's around the placed grid and was allowed to grow.
pub spec fn Request.keeps_others(
  self,
  was: [Footprint],
  now: [Footprint],
  grids: [Grid],
  may_grow: Bool,
) -> Bool {
  now.size == @count_after(was.size) and every at in 0..was.size {
    if @leaves(at) { @keeps(at, was, now, may_grow and @is_held_by(at, grids)) }
  }
}

pub spec fn Request.keeps(
  self,
  at: Size,
  was: [Footprint],
  now: [Footprint],
  may_gain: Bool,
) -> Bool {
  before = was.get(at) else return false
  after = now.get(@index_after(at)) else return false
  @keeps_parent(before.parent, after.parent)
    and after.ratio == before.ratio
    and after.bounds.covers(before.bounds)
    and (may_gain or before.bounds.covers(after.bounds))
}

// The placed grid has the right parent and ratio, and covers all of the wanted ground, with less
// than one of its parent's cells to spare on each side.
pub spec fn Request.is_met(self, was: [Footprint], now: [Footprint]) -> Bool {
  (at, parent, ratio) = match self {
    :move(grid, _, ratio) if grid < was.size => (grid, was[grid].parent, ratio else was[grid].ratio)
    :move(_, _, _) => return false
    :add(parent, ratio, _) => (was.size, some(parent), ratio)
    :remove(_) => return true
  }

  target = @target(was) else return false
  placed = now.get(at) else return false
  placed.parent == parent
    and placed.ratio == ratio
    and placed.bounds.x.just_covers(target.west, target.east, target.lines.x.cell)
    and placed.bounds.y.just_covers(target.south, target.north, target.lines.y.cell)
}

// The grid at `at` has a parent, and `ratio` of its cells lie along each of that one's.
pub spec fn divides_parent(grids: [Footprint], at: Size, ratio: Ratio) -> Bool {
  grid = grids.get(at) else return false
  parent = grid.parent else return false
  parent < at and grid.lattice.divides(grids[parent].lattice, ratio)
}

pub spec fn is_same_places(found: [Footprint], expected: [Footprint]) -> Bool {
  found.size == expected.size and every at, footprint in found {
    footprint.parent == expected[at].parent
      and footprint.ratio == expected[at].ratio
      and footprint.bounds == expected[at].bounds
  }
}

// The refusal gives a true reason why a request can't even be put in cells.
pub spec fn Request.is_ruled_out_by(self, refusal: Refusal, was: [Footprint]) -> Bool {
  match refusal {
    :no_such_grid(grid, count) => grid == @named() and grid >= count and count == was.size
    :too_many_grids => self is :add(_, _, _) and was.size >= config.max_grids
    :has_no_parent => self is :move(0, _, some(_))
    :empty_area(direction) => @target(was) is some(target) and target.is_empty(direction)
    :is_named(grid, _) | :has_switched_off_nest(_, grid) =>
      self is :remove(removed) and removed == grid
    :strands_switched_off(_, _) => self is :move(_, _, some(_))
    :levels_per_grid => self is not :move(_, _, _)
    :blocked(obstacle, _) =>
      obstacle is :too_large and @target(was) is some(target) and not target.is_in_reach()
    :needs_room(_, _) | :off_center => false
  }
}

// The grid in the column `nest` is switched off, and is nested in the one at `parent`.
pub spec fn is_switched_off_in(settings: Config, nest: Int, parent: Size) -> Bool {
  any run in switched_off.read(settings) { run.first == nest and run.parent == parent }
}

// The grid in the column `nest` is switched off, and no whole numbers would keep it over the same
// ground in the new cells of its parent.
pub spec fn Request.strands(self, settings: Config, nest: Int, parent: Int) -> Bool {
  :move(grid, _, some(ratio)) = self else return false
  any run in switched_off.read(settings) {
    run.first == nest
      and run.parent == parent
      and run.is_stranded_by(settings.layout.grids, grid, ratio)
  }
}

// The model keeps e_we and e_sn in 32-bit integers.
pub spec fn is_too_large(grids: [Grid]) -> Bool {
  any grid in grids {
    grid.area.x.high - grid.area.x.low >= 0x7fff_ffff
      or grid.area.y.high - grid.area.y.low >= 0x7fff_ffff
  }
}

// The outermost grid would leave its center, and the file has no way to say so.
pub spec fn is_off_center(settings: Config, grids: [Grid]) -> Bool {
  not settings.has_reference
    and not settings.is_wps()
    and grids.first() is some(outermost)
    and not is_same_center(outermost.area, settings.layout.grids[0].area)
}

// The refusal names something that's really in the way of the change.
pub spec fn is_true_refusal(
  refusal: Refusal,
  change: Change,
  settings: Config,
  rules: Rules,
) -> Bool {
  grids = settings.layout.grids
  match refusal {
    :needs_room(fault, margin) => margin == rules.margin
      and not rules.may_grow
      and change.is_blocked_by(:misfit(fault), grids, rules)
      and any grown: List<Grid> {
        change.leads_to(grown, grids, Rules { ..rules, may_grow: true }) and all_fit(grown, margin)
      }
    :blocked(obstacle, margin) => margin == rules.margin
      and (change.is_blocked_by(obstacle, grids, rules)
        or (obstacle is :too_large and any after: List<Grid> {
          change.leads_to(after, grids, rules) and is_too_large(after)
        }))
    :off_center => any after: List<Grid> {
      change.leads_to(after, grids, rules) and is_off_center(settings, after)
    }
    :no_such_grid(_, _)
      | :too_many_grids
      | :has_no_parent
      | :empty_area(_)
      | :is_named(_, _)
      | :has_switched_off_nest(_, _)
      | :strands_switched_off(_, _)
      | :levels_per_grid => false
  }
}

// Rules 5 and 6, as the audit judges them.
pub spec fn passes_audit(
  before: Config,
  after: Config,
  change: Change,
  overrides: Overrides,
) -> Bool {
  audit.keeps_values(before, after, change, overrides)
    and audit.keeps_the_rest(before, after, change, overrides)
    and audit.keeps_switched_off(before, after, change, overrides)
}

// The file can be read, and has a margin and the settings that the user named.
pub spec fn is_usable(bytes: [u8], choices: Choices) -> Bool {
  settings = config.read(bytes) catch _ { return false }
  settings.margin(choices.margin) succeeds
    and require_settings(settings, choices.overrides) succeeds
}
