// Gives a grid a new ratio. The grids inside it keep their own ratios and their ground, so their
// cells shrink or swell along with its own.
part of layout

// `to` of a grid's new cells lie along `from` of its old ones.
pub data Zoom { from: Ratio, to: Ratio }

// Each of the nest's edges lies on a line of its parent's new cells.
pub spec fn stays_on_lines(nest: Grid, zoom: Zoom) -> Bool {
  step = zoom.from * nest.ratio
  (nest.area.x.low * zoom.to) % step == 0
    and (nest.area.x.high * zoom.to) % step == 0
    and (nest.area.y.low * zoom.to) % step == 0
    and (nest.area.y.high * zoom.to) % step == 0
}

// `now` is the same ground as `was`, counted in the new cells.
pub spec fn is_zoomed(now: Area, was: Area, zoom: Zoom) -> Bool {
  now.x.low * zoom.from == was.x.low * zoom.to
    and now.x.high * zoom.from == was.x.high * zoom.to
    and now.y.low * zoom.from == was.y.low * zoom.to
    and now.y.high * zoom.from == was.y.high * zoom.to
}

pub spec fn is_countable_after(area: Area, zoom: Zoom) -> Bool {
  -(1 << 60) * zoom.from <= area.x.low * zoom.to
    and area.x.high * zoom.to <= (1 << 60) * zoom.from
    and -(1 << 60) * zoom.from <= area.y.low * zoom.to
    and area.y.high * zoom.to <= (1 << 60) * zoom.from
}

// The grid at `at` is one whose cells are recounted when the one at `index` gets this ratio.
pub spec fn is_recounted(grids: [Grid], at: Size, index: Size, ratio: Ratio) -> Bool {
  index < grids.size and ratio != grids[index].ratio and is_inside(grids, at, index)
}

// Every grid inside the one at `index` can keep its ground if that has this ratio.
pub spec fn can_zoom(grids: [Grid], index: Size, ratio: Ratio) -> Bool {
  index < grids.size and every at, grid in grids {
    zoom = Zoom { from: grids[index].ratio, to: ratio }
    if is_recounted(grids, at, index, ratio) {
      stays_on_lines(grid, zoom) and is_countable_after(grid.area, zoom)
    }
  }
}

// The grid at `index` has this ratio, and those inside it have the same ground in new cells. All
// else is as it was.
pub spec fn is_with_ratio(after: [Grid], before: [Grid], index: Size, ratio: Ratio) -> Bool {
  index < before.size == after.size and every at, was in before {
    if is_recounted(before, at, index, ratio) {
      after[at] == Grid { ..was, area: after[at].area }
        and is_zoomed(after[at].area, was.area, Zoom { from: before[index].ratio, to: ratio })
    } else {
      after[at] == if at == index { Grid { ..was, ratio } } else { was }
    }
  }
}

// The obstacle names a grid that really couldn't keep its ground.
pub spec fn prevents_zoom(obstacle: Obstacle, grids: [Grid], index: Size, ratio: Ratio) -> Bool {
  index < grids.size and any at, grid in grids {
    zoom = Zoom { from: grids[index].ratio, to: ratio }
    is_recounted(grids, at, index, ratio) and match obstacle {
      :off_lines(nest, parent) =>
        nest == at and grid.parent == parent and not stays_on_lines(grid, zoom)
      :too_large => not is_countable_after(grid.area, zoom)
      :misfit(_) | :is_outermost | :has_nest(_, _) => false
    }
  }
}

spec fn zoomed_span(span: Span, zoom: Zoom) -> Span? {
  low = try Line.of(span.low * zoom.to / zoom.from)
  high = try Line.of(span.high * zoom.to / zoom.from)
  if low < high { Span { low, high } } else { none }
}

spec fn zoomed_area(area: Area, zoom: Zoom) -> Area? {
  Area { x: try zoomed_span(area.x, zoom), y: try zoomed_span(area.y, zoom) }
}

spec fn zoomed_grid(grids: [Grid], at: Size, index: Size, ratio: Ratio) -> Grid {
  require at < grids.size

  grid = grids[at]
  if at == index { return Grid { ..grid, ratio } }
  if not is_recounted(grids, at, index, ratio) { return grid }
  Grid {
    ..grid,
    area: zoomed_area(grid.area, Zoom { from: grids[index].ratio, to: ratio }) else grid.area,
  }
}

// The grids once the one at `index` has this ratio.
pub spec fn zoomed(grids: [Grid], index: Size, ratio: Ratio) -> [Grid] {
  claim result.size == grids.size
  claim every at in 0..grids.size { result[at] == zoomed_grid(grids, at, index, ratio) }

  range_list(0, grids.size).map(at => zoomed_grid(grids, at, index, ratio))
}

fn Span.stays_on_lines(self, ratio: Ratio, zoom: Zoom) -> Bool {
  step = i128(zoom.from) * ratio
  (i128(@low) * zoom.to) % step == 0 and (i128(@high) * zoom.to) % step == 0
}

fn Span.zoomed(self, zoom: Zoom) -> Span {
  claim if zoomed_span(self, zoom) is some(span) {
    succeeds and result == span
  } else {
    fails :too_large
  }

  span_between(i128(@low) * zoom.to / zoom.from, i128(@high) * zoom.to / zoom.from)
}

// Returns the nest's ground in its new cells, or none if it would leave its parent's lines.
fn Grid.zoomed_area(self, zoom: Zoom) -> Area? {
  claim if not stays_on_lines(self, zoom) {
    succeeds and result is none
  } else if is_countable_after(@area, zoom) {
    succeeds and result is not none and result == zoomed_area(@area, zoom)
  } else {
    fails :too_large
  }

  if not @area.x.stays_on_lines(@ratio, zoom) or not @area.y.stays_on_lines(@ratio, zoom) {
    return none
  }

  proof zoom_is_exact(self, zoom)
  Area { x: @area.x.zoomed(zoom), y: @area.y.zoomed(zoom) }
}

// Returns whether each grid is the one at `index`, or is inside it.
pub fn Layout.family_of(self, index: Size) -> List<Bool> {
  claim result.size == @grids.size
  claim every at in 0..@grids.size { result[at] == is_within(@grids, at, index) }

  var found = List<Bool>()
  for at, grid in @grids {
    found.push(at == index or (grid.parent is some(parent) and found[parent]))
  }

  found
}

// Returns the layout in which the grid at `index` has this ratio. That grid's own area is left for
// `with_moved` to replace.
pub fn Layout.with_ratio(self, index: Size, ratio: Ratio) -> Layout {
  require index < @grids.size, index > 0 or ratio == 1
  claim succeeds == can_zoom(@grids, index, ratio)
  claim if succeeds { result.grids == zoomed(@grids, index, ratio) }
  claim if fails obstacle { prevents_zoom(obstacle, @grids, index, ratio) }

  zoom = Zoom { from: @grids[index].ratio, to: ratio }
  if zoom.from == zoom.to { return self }

  family = @family_of(index)
  var grids = copy @grids
  grids[index].ratio = ratio
  for at, grid in @grids {
    invariant grids.size == @grids.size and every other in 0..grids.size {
      grids[other]
        == if other < at or other == index {
          zoomed_grid(@grids, other, index, ratio)
        } else {
          @grids[other]
        }
    }

    if grid.parent is some(parent) and family[parent] {
      grids[at].area = grid.zoomed_area(zoom) else fail Obstacle.off_lines(at, parent)
    }
  }

  Layout { grids }
}
