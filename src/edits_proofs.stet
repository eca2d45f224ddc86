// The lemmas that carry the claims about cells over to the ground.
part of edits

// The two are the same kind of edit, and name the same grid.
spec fn is_like(request: Request, change: Change) -> Bool {
  request.named() == change.named()
    and (request is :move(_, _, _)) == (change is :move(_, _, _))
    and (request is :remove(_)) == (change is :remove(_))
}

// The change gives the grid at `at` new cells, since it or one around it gets a new ratio.
spec fn is_reached(change: Change, grids: [Grid], at: Size) -> Bool {
  change is :move(grid, ratio, _)
    and grid < grids.size
    and ratio != grids[grid].ratio
    and is_within(grids, at, grid)
}

proof fn same_parents_nest_alike(a: [Grid], b: [Grid], inner: Size, outer: Size) {
  require a.size == b.size, every at in 0..a.size { a[at].parent == b[at].parent }
  claim is_inside(a, inner, outer) == is_inside(b, inner, outer)
  decreases inner

  if a.get(inner)?.parent is some(parent) and parent < inner {
    same_parents_nest_alike(a, b, parent, outer)
  }
}

// What a change does to the grid at `at`, in cells.
proof fn keeps_cells(
  request: Request,
  change: Change,
  before: Layout,
  after: [Grid],
  rules: Rules,
  at: Size,
) {
  spec grids = before.grids
  spec index = request.index_after(at)

  require is_like(request, change),
    change.leads_to(after, grids, rules),
    change.named() < grids.size
  require at < grids.size, request is not :remove(_) or at != request.named()

  claim after.size == request.count_after(grids.size) and index < after.size
  claim after[index].ratio
    == if change is :move(grid, ratio, _) and at == grid { ratio } else { grids[at].ratio }
  claim request.keeps_parent(grids[at].parent, after[index].parent)
  claim request is not :remove(removed) or grids[at].parent != removed
  claim if request.leaves(at)
      and is_reached(change, grids, at)
      and change is :move(grid, ratio, _) {
    is_zoomed(after[index].area, grids[at].area, Zoom { from: grids[grid].ratio, to: ratio })
  }

  claim if request.leaves(at) and not is_reached(change, grids, at) {
    covers(after[index].area, grids[at].area)
      and (after[index].area == grids[at].area
        or (rules.may_grow and request.is_held_by(at, grids)))
  }

  if change.as_asked(grids) is some((asked, edited)) {
    prove is_kept(asked, after, at, edited, rules.may_grow)
    if change is :move(grid, ratio, _) {
      zoomed_keeps_ground(grids, grid, ratio)
      same_parents_nest_alike(asked, grids, grid, at)
    }
  }
}

proof fn keeps_scale(
  request: Request,
  change: Change,
  before: Layout,
  after: [Grid],
  rules: Rules,
  at: Size,
) {
  spec grids = before.grids

  require is_like(request, change),
    change.leads_to(after, grids, rules),
    change.named() < grids.size
  require at < grids.size, request is not :remove(_) or at != request.named()

  claim if is_reached(change, grids, at) and change is :move(grid, ratio, _) {
    scale(after, at) * grids[grid].ratio == scale(grids, at) * ratio
  } else {
    scale(after, request.index_after(at)) == scale(grids, at)
  }

  decreases at

  keeps_cells(request, change, before, after, rules, at)
  if grids[at].parent is some(parent) { keeps_scale(request, change, before, after, rules, parent) }
}

proof fn keeps_ground(
  request: Request,
  change: Change,
  before: Layout,
  after: [Grid],
  rules: Rules,
  was: [Footprint],
  now: [Footprint],
  outermost: Lattice,
) {
  spec grids = before.grids

  require is_like(request, change),
    change.leads_to(after, grids, rules),
    change.named() < grids.size
  require are_footprints(was, grids, outermost), are_footprints(now, after, outermost)

  claim request.keeps_others(was, now, grids, rules.may_grow)

  prove every at in 0..was.size {
    if request.leaves(at) {
      request.keeps(at, was, now, rules.may_grow and request.is_held_by(at, grids))
    }
  } by {
    keeps_cells(request, change, before, after, rules, at)
    keeps_scale(request, change, before, after, rules, at)
    index = request.index_after(at)
    (old_area, new_area) = (grids[at].area, after[index].area)
    if is_reached(change, grids, at) and change is :move(grid, ratio, _) {
      zoom = Zoom { from: grids[grid].ratio, to: ratio }
      zoom_keeps_ground(
        now[at],
        new_area,
        scale(after, at),
        was[at],
        old_area,
        scale(grids, at),
        zoom,
        outermost,
      )
    } else {
      cells_keep_ground(now[index], new_area, was[at], old_area, scale(grids, at), outermost)
      if new_area == old_area {
        cells_keep_ground(was[at], old_area, now[index], new_area, scale(grids, at), outermost)
      }
    }
  }
}

proof fn meets_request(
  request: Request,
  change: Change,
  before: Layout,
  after: [Grid],
  rules: Rules,
  was: [Footprint],
  now: [Footprint],
  outermost: Lattice,
) {
  spec grids = before.grids

  require request.means(change, was), change.suits(grids), change.leads_to(after, grids, rules)
  require are_footprints(was, grids, outermost), are_footprints(now, after, outermost)

  claim request.is_met(was, now)

  if change is :move(_, _, cells) | :add(_, _, cells)
      and change.as_asked(grids) is some((asked, at))
      and request.target(was) is some(target) {
    prove is_kept(asked, after, at, at, rules.may_grow)
    prove after[at] == asked[at]
    parent = asked[at].parent else at
    prove parent < grids.size and target.lines == was[parent].lattice
    keeps_scale(request, change, before, after, rules, parent)
    (ratio, parts) = (asked[at].ratio, scale(grids, parent))
    prove scale(after, at) == parts * ratio
    prove now[at].is_at(asked[at].area, parts * ratio, outermost)
    prove was[parent].is_at(grids[parent].area, parts, outermost)
    nest_just_covers(
      now[at].bounds.x,
      now[at].lattice.x,
      target.lines.x,
      outermost.x,
      asked[at].area.x,
      cells.x,
      ratio,
      parts,
      target.west,
      target.east,
    )
    nest_just_covers(
      now[at].bounds.y,
      now[at].lattice.y,
      target.lines.y,
      outermost.y,
      asked[at].area.y,
      cells.y,
      ratio,
      parts,
      target.south,
      target.north,
    )
  }
}

proof fn stays_centered(
  change: Change,
  settings: Config,
  after: [Grid],
  rules: Rules,
  was: [Footprint],
  now: [Footprint],
) {
  spec grids = settings.layout.grids

  require change.leads_to(after, grids, rules), change.named() < grids.size, is_tree(after)
  require change is not :move(0, _, _) and change is not :remove(0)
  require are_footprints(was, grids, settings.lattice), are_footprints(now, after, settings.lattice)
  require rules.keeps_center == settings.is_centered()

  claim if was[0].bounds.is_symmetric() { now[0].bounds.is_symmetric() }

  area = grids[0].area
  bounds = settings.lattice.bounds(area)
  centers_agree(was[0], area, bounds, area, settings.lattice)
  if rules.keeps_center {
    prove scale(after, 0) == 1 and now[0].is_at(after[0].area, 1, settings.lattice)
    centers_agree(now[0], after[0].area, bounds, area, settings.lattice)
  }
}

proof fn cells_divide_parents(settings: Config, found: [Footprint], at: Size, ratio: Ratio) {
  spec grids = settings.layout.grids

  require are_footprints(found, grids, settings.lattice),
    0 < at < found.size,
    found[at].ratio == ratio

  claim divides_parent(found, at, ratio)

  if grids[at].parent is some(parent) {
    nest_divides_parent(found, grids, settings.lattice, at, parent)
  }
}
