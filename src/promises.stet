// What an edit promises its user, in the words that the claims in edits.stet use. Nothing here
// runs.
part of edits

// The grid that's moved, added to or removed.
spec fn Request.named(self) -> Size {
  match self {
    :move(grid, _) | :add(grid, _, _) | :remove(grid) => grid
  }
}

// The ground that a request wants covered, and the lines of cells that it's snapped to.
spec data Target {
  west: Fraction,
  east: Fraction,
  south: Fraction,
  north: Fraction,
  lines: Lattice,
}

// `was` has the grids before the edit. This is none for a remove, or if there's no such grid.
spec fn Request.target(self, was: [Footprint]) -> Target? {
  named = try was.get(@named())
  match self {
    :move(grid, edges) => Target {
      west: edges.west else named.bounds.x.low,
      east: edges.east else named.bounds.x.high,
      south: edges.south else named.bounds.y.low,
      north: edges.north else named.bounds.y.high,
      lines: (try was.get(named.parent else grid)).lattice,
    }
    :add(_, _, wanted) => Target {
      west: wanted.x.low,
      east: wanted.x.high,
      south: wanted.y.low,
      north: wanted.y.high,
      lines: named.lattice,
    }
    :remove(_) => none
  }
}

spec fn Target.snaps_to(self, cells: Area) -> Bool {
  @lines.x.is_snapped(cells.x, @west, @east) and @lines.y.is_snapped(cells.y, @south, @north)
}

spec fn Target.is_empty(self, direction: Direction) -> Bool {
  match direction {
    :x => @east.value().is_at_most(@west.value())
    :y => @north.value().is_at_most(@south.value())
  }
}

spec fn Target.is_in_reach(self) -> Bool {
  @lines.x.reaches(@west)
    and @lines.x.reaches(@east)
    and @lines.y.reaches(@south)
    and @lines.y.reaches(@north)
}

// The change is the request, with its ground snapped to cells.
spec fn Request.means(self, change: Change, was: [Footprint]) -> Bool {
  @named() == change.named() < was.size and match change {
    :move(_, cells) =>
      self is :move(_, _) and @target(was) is some(target) and target.snaps_to(cells)
    :add(_, ratio, cells) => self is :add(_, asked_ratio, _)
      and ratio == asked_ratio
      and @target(was) is some(target)
      and target.snaps_to(cells)
    :remove(_) => self is :remove(_)
  }
}

// The refusal gives a true reason why a request can't even be put in cells.
spec fn Request.is_ruled_out_by(self, refusal: Refusal, was: [Footprint]) -> Bool {
  match refusal {
    :no_such_grid(grid, count) => grid == @named() and grid >= count and count == was.size
    :too_many_grids => self is :add(_, _, _) and was.size >= config.max_grids
    :empty_area(direction) => @target(was) is some(target) and target.is_empty(direction)
    :has_preset_move(grid) => self is :remove(removed) and removed == grid
    :blocked(obstacle, _) =>
      obstacle is :too_large and @target(was) is some(target) and not target.is_in_reach()
    :needs_room(_, _) | :off_center => false
  }
}

// The model keeps e_we and e_sn in 32-bit integers.
spec fn is_too_large(grids: [Grid]) -> Bool {
  any grid in grids {
    grid.area.x.high - grid.area.x.low >= 0x7fff_ffff
      or grid.area.y.high - grid.area.y.low >= 0x7fff_ffff
  }
}

// The outermost grid would leave its center, and the file has no way to say so.
spec fn is_off_center(settings: Config, grids: [Grid]) -> Bool {
  settings.is_centered
    and not settings.is_wps()
    and grids.first() is some(outermost)
    and not is_same_center(outermost.area, settings.layout.grids[0].area)
}

// The refusal names something that's really in the way of the change.
spec fn is_true_refusal(refusal: Refusal, change: Change, settings: Config, rules: Rules) -> Bool {
  grids = settings.layout.grids
  match refusal {
    :needs_room(fault, margin) => margin == rules.margin
      and not rules.may_grow
      and change.is_blocked_by(:misfit(fault), grids, rules)
      and any grown: List<Grid> {
        change.leads_to(grown, grids, Rules { ..rules, may_grow: true }) and all_fit(grown, margin)
      }
    :blocked(obstacle, margin) => margin == rules.margin
      and (change.is_blocked_by(obstacle, grids, rules)
        or (obstacle is :too_large and any after: List<Grid> {
          change.leads_to(after, grids, rules) and is_too_large(after)
        }))
    :off_center => any after: List<Grid> {
      change.leads_to(after, grids, rules) and is_off_center(settings, after)
    }
    :no_such_grid(_, _) | :too_many_grids | :empty_area(_) | :has_preset_move(_) => false
  }
}
