// The lemmas behind the claims about ground.
part of ground

// A coordinate is past a line just if the count of cells up to it is past the line's number.
proof fn lines_compare_as_counts(
  axis: Axis,
  coordinate: Rational,
  distance: Rational,
  cells: Rational,
  line: Int,
) {
  spec corner = axis.corner.value()
  spec cell = axis.cell.value()

  require distance.is_equal_to(coordinate.plus(corner.times(-1)))
  require cells.top * distance.bottom * cell.top == distance.top * cell.bottom * cells.bottom

  claim axis.position(line).is_at_most(coordinate) == (line * cells.bottom <= cells.top)
  claim coordinate.is_at_most(axis.position(line)) == (cells.top <= line * cells.bottom)

  prove cell.top > 0
  length = cell.times(line)
  excess = length.top * distance.bottom - distance.top * length.bottom
  scaling_keeps_sign(
    line * cells.bottom - cells.top,
    distance.bottom * cell.top,
    excess,
    cells.bottom,
  )
  equals_compare_alike(distance, coordinate.plus(corner.times(-1)), length)
}

proof fn rounding_stays_in_range(whole: Int, number: Rational, limit: Int) {
  require (whole - 1) * number.bottom < number.top < (whole + 1) * number.bottom
  require number.top.abs() <= number.bottom * limit
  claim whole.abs() <= limit
}

// Cutting cells in two steps is the same as cutting them in one.
proof fn divisions_compose(fine: Axis, middle: Axis, coarse: Axis, ratio: Int, parts: Int) {
  require ratio > 0, parts > 0, middle.divides(coarse, parts)
  claim fine.divides(middle, ratio) == fine.divides(coarse, parts * ratio)

  (small, medium) = (fine.cell.value(), middle.cell.value())
  equals_compare_alike(medium.times(parts), coarse.cell.value(), small.times(parts * ratio))
}

// An extent that's on a fine axis's lines is on the coarse one's, if the span is a whole number of
// those.
proof fn extent_in_coarse_cells(
  extent: Extent,
  fine: Axis,
  span: Span,
  coarse: Axis,
  cells: Span,
  ratio: Int,
) {
  require fine.divides(coarse, ratio), fine.is_extent(extent, span)
  require span.low == cells.low * ratio, span.high == cells.high * ratio
  claim coarse.is_extent(extent, cells)

  lines_coincide(fine, coarse, ratio, cells.low)
  lines_coincide(fine, coarse, ratio, cells.high)
  equals_compare_alike(extent.low.value(), fine.position(span.low), coarse.position(cells.low))
  equals_compare_alike(extent.high.value(), fine.position(span.high), coarse.position(cells.high))
}

proof fn lines_coincide(fine: Axis, coarse: Axis, ratio: Int, line: Int) {
  require fine.divides(coarse, ratio)
  claim fine.position(line * ratio).is_equal_to(coarse.position(line))

  distance = fine.cell.value().times(line * ratio)
  equals_add_alike(distance, coarse.cell.value().times(line), coarse.corner.value())
}

proof fn lines_are_in_order(axis: Axis, a: Rational, a_line: Int, b: Rational, b_line: Int) {
  require a.is_equal_to(axis.position(a_line)), b.is_equal_to(axis.position(b_line))
  claim if a_line <= b_line { a.is_at_most(b) }

  (corner, cell) = (axis.corner.value(), axis.cell.value())
  prove cell.top > 0
  (first, second) = (axis.position(a_line), axis.position(b_line))
  excess = first.top * second.bottom - second.top * first.bottom
  scaling_keeps_sign(
    excess,
    1,
    a_line - b_line,
    cell.top * corner.bottom * corner.bottom * cell.bottom,
  )
  equals_compare_alike(a, first, b)
  equals_compare_alike(b, second, first)
}

proof fn extent_covers(
  outer: Extent,
  outer_span: Span,
  inner: Extent,
  inner_span: Span,
  axis: Axis,
) {
  require axis.is_extent(outer, outer_span), axis.is_extent(inner, inner_span)
  require outer_span.low <= inner_span.low, inner_span.high <= outer_span.high
  claim outer.covers(inner)

  lines_are_in_order(axis, outer.low.value(), outer_span.low, inner.low.value(), inner_span.low)

  // The high edge goes as the low one does.
  lines_are_in_order(axis, inner.high.value(), inner_span.high, outer.high.value(), outer_span.high)
}

// A grid that keeps its cells and their size keeps its ground.
pub proof fn cells_keep_ground(
  outer: Footprint,
  outer_area: Area,
  inner: Footprint,
  inner_area: Area,
  parts: Int,
  outermost: Lattice,
) {
  require parts > 0,
    outer.is_at(outer_area, parts, outermost),
    inner.is_at(inner_area, parts, outermost)
  require covers(outer_area, inner_area)
  claim outer.bounds.covers(inner.bounds)

  divisions_compose(outer.lattice.x, inner.lattice.x, outermost.x, 1, parts)

  // The same holds from south to north, here and below.
  divisions_compose(outer.lattice.y, inner.lattice.y, outermost.y, 1, parts)
  extent_in_coarse_cells(
    outer.bounds.x,
    outer.lattice.x,
    outer_area.x,
    inner.lattice.x,
    outer_area.x,
    1,
  )
  extent_in_coarse_cells(
    outer.bounds.y,
    outer.lattice.y,
    outer_area.y,
    inner.lattice.y,
    outer_area.y,
    1,
  )
  extent_covers(outer.bounds.x, outer_area.x, inner.bounds.x, inner_area.x, inner.lattice.x)

  // With both on the same lines, more cells mean more ground in this direction too.
  extent_covers(outer.bounds.y, outer_area.y, inner.bounds.y, inner_area.y, inner.lattice.y)
}

// A line is in the same place whichever cells it's counted in.
proof fn recounted_lines_coincide(
  a: Axis,
  a_parts: Int,
  a_line: Int,
  b: Axis,
  b_parts: Int,
  b_line: Int,
  outermost: Axis,
) {
  require a_parts > 0, b_parts > 0, a.divides(outermost, a_parts), b.divides(outermost, b_parts)
  require a_line * b_parts == b_line * a_parts
  claim a.position(a_line).is_equal_to(b.position(b_line))

  (first, second) = (a.cell.value(), b.cell.value())
  equals_compare_alike(first.times(a_parts), outermost.cell.value(), second.times(b_parts))
  scaling_keeps_sign(
    first.top * a_line * second.bottom - second.top * b_line * first.bottom,
    a_parts,
    0,
    1,
  )
}

proof fn recounted_extent_is_kept(
  now: Extent,
  new_axis: Axis,
  new_span: Span,
  new_parts: Int,
  was: Extent,
  old_axis: Axis,
  old_span: Span,
  old_parts: Int,
  outermost: Axis,
) {
  require new_parts > 0, new_axis.divides(outermost, new_parts), new_axis.is_extent(now, new_span)
  require old_parts > 0, old_axis.divides(outermost, old_parts), old_axis.is_extent(was, old_span)
  require new_span.low * old_parts == old_span.low * new_parts
  require new_span.high * old_parts == old_span.high * new_parts
  claim now.covers(was) and was.covers(now)

  recounted_lines_coincide(
    new_axis, new_parts, new_span.low, old_axis, old_parts, old_span.low, outermost,
  )
  recounted_lines_coincide(
    new_axis, new_parts, new_span.high, old_axis, old_parts, old_span.high, outermost,
  )
  equals_compare_alike(
    now.low.value(),
    new_axis.position(new_span.low),
    old_axis.position(old_span.low),
  )
  equals_compare_alike(
    now.high.value(),
    new_axis.position(new_span.high),
    old_axis.position(old_span.high),
  )
  prove old_axis.is_extent(now, old_span)
  extent_covers(now, old_span, was, old_span, old_axis)
  extent_covers(was, old_span, now, old_span, old_axis)
}

// A grid whose cells shrink just as their count grows keeps its ground.
pub proof fn zoom_keeps_ground(
  now: Footprint,
  new_area: Area,
  new_parts: Int,
  was: Footprint,
  old_area: Area,
  old_parts: Int,
  zoom: Zoom,
  outermost: Lattice,
) {
  require new_parts > 0, now.is_at(new_area, new_parts, outermost)
  require old_parts > 0, was.is_at(old_area, old_parts, outermost)
  require is_zoomed(new_area, old_area, zoom), new_parts * zoom.from == old_parts * zoom.to
  claim now.bounds.covers(was.bounds) and was.bounds.covers(now.bounds)

  recounted_extent_is_kept(
    now.bounds.x, now.lattice.x, new_area.x, new_parts, was.bounds.x, was.lattice.x, old_area.x,
    old_parts, outermost.x,
  )
  recounted_extent_is_kept(
    now.bounds.y, now.lattice.y, new_area.y, new_parts, was.bounds.y, was.lattice.y, old_area.y,
    old_parts, outermost.y,
  )
}

// A nest's cells divide its parent's by its ratio.
pub proof fn nest_divides_parent(
  found: [Footprint],
  grids: [Grid],
  outermost: Lattice,
  at: Size,
  parent: Size,
) {
  require are_footprints(found, grids, outermost),
    parent < at < grids.size,
    grids[at].parent == parent
  claim found[at].lattice.divides(found[parent].lattice, grids[at].ratio)

  (fine, coarse, parts) = (found[at].lattice, found[parent].lattice, scale(grids, parent))
  prove found[at].is_at(grids[at].area, parts * grids[at].ratio, outermost)
  divisions_compose(fine.x, coarse.x, outermost.x, grids[at].ratio, parts)
  divisions_compose(fine.y, coarse.y, outermost.y, grids[at].ratio, parts)
}

proof fn snapped_extent_just_covers(
  extent: Extent,
  axis: Axis,
  span: Span,
  low: Fraction,
  high: Fraction,
) {
  require axis.is_extent(extent, span), axis.is_snapped(span, low, high)
  claim extent.just_covers(low, high, axis.cell)

  equals_compare_alike(extent.low.value(), axis.position(span.low), low.value())
  equals_compare_alike(extent.high.value(), axis.position(span.high), high.value())
  step_along(axis, extent.low.value(), span.low, 1, low.value())
  step_along(axis, extent.high.value(), span.high, -1, high.value())
}

proof fn step_along(axis: Axis, start: Rational, line: Int, step: Int, other: Rational) {
  spec end = start.plus(axis.cell.value().times(step))

  require start.is_equal_to(axis.position(line))

  claim end.is_at_most(other) == axis.position(line + step).is_at_most(other)
  claim other.is_at_most(end) == other.is_at_most(axis.position(line + step))

  distance = axis.cell.value().times(step)
  equals_compare_alike(end, axis.position(line).plus(distance), other)
  equals_compare_alike(axis.position(line).plus(distance), axis.position(line + step), other)
}

// A nest that's made of snapped cells lies on the ground that they were snapped to.
pub proof fn nest_just_covers(
  nest: Extent,
  fine: Axis,
  coarse: Axis,
  outermost: Axis,
  span: Span,
  cells: Span,
  ratio: Int,
  parts: Int,
  low: Fraction,
  high: Fraction,
) {
  require ratio > 0,
    parts > 0,
    coarse.divides(outermost, parts),
    fine.divides(outermost, parts * ratio)
  require span.low == cells.low * ratio, span.high == cells.high * ratio
  require fine.is_extent(nest, span), coarse.is_snapped(cells, low, high)
  claim nest.just_covers(low, high, coarse.cell)

  divisions_compose(fine, coarse, outermost, ratio, parts)
  extent_in_coarse_cells(nest, fine, span, coarse, cells, ratio)
  snapped_extent_just_covers(nest, coarse, cells, low, high)
}

// Whether an extent is symmetric depends only on the sum of its span's ends.
proof fn symmetry_in_cells(extent: Extent, axis: Axis, span: Span) {
  require axis.is_extent(extent, span)
  claim extent.is_symmetric()
    == (axis.position(0).plus(axis.position(span.low + span.high)).top == 0)

  (low, high) = (axis.position(span.low), axis.position(span.high))
  zero = Rational { top: 0, bottom: 1 }
  equals_add_alike(extent.low.value(), low, extent.high.value())
  equals_add_alike(extent.high.value(), high, low)
  equals_compare_alike(
    extent.low.value().plus(extent.high.value()),
    low.plus(extent.high.value()),
    zero,
  )
  equals_compare_alike(low.plus(extent.high.value()), low.plus(high), zero)
}

// An outermost grid is centered on the origin just if any cells with the same center are.
pub proof fn centers_agree(
  outer: Footprint,
  area: Area,
  bounds: Bounds,
  cells: Area,
  outermost: Lattice,
) {
  require outer.is_at(area, 1, outermost), is_same_center(area, cells)
  require outermost.x.is_extent(bounds.x, cells.x), outermost.y.is_extent(bounds.y, cells.y)
  claim outer.bounds.is_symmetric() == bounds.is_symmetric()

  extent_in_coarse_cells(outer.bounds.x, outer.lattice.x, area.x, outermost.x, area.x, 1)
  extent_in_coarse_cells(outer.bounds.y, outer.lattice.y, area.y, outermost.y, area.y, 1)

  // On each axis, both extents come down to the same sum of lines.
  symmetry_in_cells(outer.bounds.x, outermost.x, area.x)
  symmetry_in_cells(outer.bounds.y, outermost.y, area.y)
  symmetry_in_cells(bounds.x, outermost.x, cells.x)
  symmetry_in_cells(bounds.y, outermost.y, cells.y)
}
