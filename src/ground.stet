// Converts between a grid's cells and flat map coordinates.
part ground_proofs

import ./fraction { Fraction }
import ./layout {
  Area, Grid, Layout, Line, Obstacle, Ratio, Span, Zoom, covers, is_same_center, is_zoomed, scale,
}
import ./rational { Rational, equals_add_alike, equals_compare_alike, scaling_keeps_sign }

// Lines of cells along one axis. Line 0 is at the coordinate `corner`.
pub data Axis { corner: Fraction, cell: Fraction } where Fraction(0).is_below(cell)

// Where one grid's cells lie on the map.
pub data Lattice { x: Axis, y: Axis }

// A stretch of ground along one axis.
pub data Extent { low: Fraction, high: Fraction } where low.is_below(high)

pub data Bounds { x: Extent, y: Extent }

// The coordinate of a line of cells.
pub spec fn Axis.position(self, line: Int) -> Rational {
  @corner.value().plus(@cell.value().times(line))
}

// The span covers all that's wanted, and wouldn't with one cell less at either end.
pub spec fn Axis.is_snapped(self, span: Span, low: Fraction, high: Fraction) -> Bool {
  @position(span.low).is_at_most(low.value())
    and low.value().is_below(@position(span.low + 1))
    and @position(span.high - 1).is_below(high.value())
    and high.value().is_at_most(@position(span.high))
}

// The coordinate is no more cells away than can be counted.
pub spec fn Axis.reaches(self, coordinate: Fraction) -> Bool {
  @position(-(1 << 60)).is_at_most(coordinate.value())
    and coordinate.value().is_at_most(@position(1 << 60))
}

// This axis cuts each cell of the coarse one into equal parts.
pub spec fn Axis.divides(self, coarse: Axis, parts: Int) -> Bool {
  @corner == coarse.corner and @cell.value().times(parts).is_equal_to(coarse.cell.value())
}

pub spec fn Lattice.divides(self, coarse: Lattice, parts: Int) -> Bool {
  @x.divides(coarse.x, parts) and @y.divides(coarse.y, parts)
}

// The extent runs from the span's first line to its last.
pub spec fn Axis.is_extent(self, extent: Extent, span: Span) -> Bool {
  extent.low.value().is_equal_to(@position(span.low))
    and extent.high.value().is_equal_to(@position(span.high))
}

pub spec fn Extent.covers(self, inner: Extent) -> Bool {
  @low.value().is_at_most(inner.low.value()) and inner.high.value().is_at_most(@high.value())
}

pub spec fn Bounds.covers(self, inner: Bounds) -> Bool { @x.covers(inner.x) and @y.covers(inner.y) }

// This extent covers the ground from `low` to `high`, with less than a cell to spare at each end.
pub spec fn Extent.just_covers(self, low: Fraction, high: Fraction, cell: Fraction) -> Bool {
  @low.value().is_at_most(low.value())
    and low.value().is_below(@low.value().plus(cell.value()))
    and @high.value().plus(cell.value().times(-1)).is_below(high.value())
    and high.value().is_at_most(@high.value())
}

// The extent reaches equally far on both sides of the origin.
pub spec fn Extent.is_symmetric(self) -> Bool { @low.value().plus(@high.value()).top == 0 }

pub spec fn Bounds.is_symmetric(self) -> Bool { @x.is_symmetric() and @y.is_symmetric() }

pub fn Extent.is_centered(self) -> Bool {
  claim result == @is_symmetric()

  @low.plus(@high).is_zero()
}

fn Axis.refined(self, ratio: Ratio) -> Axis {
  claim result.divides(self, ratio)

  parts = Fraction(ratio)
  cell = @cell.divided_by(parts)
  proof scaling_keeps_sign(
    cell.value().top * ratio * @cell.value().bottom - @cell.value().top * cell.value().bottom,
    parts.value().bottom,
    0,
    1,
  )
  Axis { corner: @corner, cell }
}

fn Axis.coordinate(self, line: Line) -> Fraction {
  claim result.value().is_equal_to(@position(line))

  distance = @cell.times(line)
  coordinate = @corner.plus(distance)
  proof {
    equals_add_alike(distance.value(), @cell.value().times(line), @corner.value())
    equals_compare_alike(
      coordinate.value(),
      @corner.value().plus(distance.value()),
      @position(line),
    )
  }

  coordinate
}

fn Axis.extent(self, span: Span) -> Extent {
  claim @is_extent(result, span)

  Extent { low: @coordinate(span.low), high: @coordinate(span.high) }
}

fn Axis.line_near(self, coordinate: Fraction, rounding: Round) -> Line {
  claim if succeeds and rounding is :floor {
    @position(result).is_at_most(coordinate.value())
      and coordinate.value().is_below(@position(result + 1))
  }

  claim if succeeds and rounding is :ceiling {
    @position(result - 1).is_below(coordinate.value())
      and coordinate.value().is_at_most(@position(result))
  }

  claim if fails { fails :too_large and not @reaches(coordinate) }

  distance = coordinate.minus(@corner)
  cells = distance.divided_by(@cell)
  proof {
    lines_compare_as_counts(self, coordinate.value(), distance.value(), cells.value(), -(1 << 60))
    lines_compare_as_counts(self, coordinate.value(), distance.value(), cells.value(), 1 << 60)
  }

  line = cells.to_int(rounding) else fail Obstacle.too_large
  proof {
    lines_compare_as_counts(self, coordinate.value(), distance.value(), cells.value(), line - 1)
    lines_compare_as_counts(self, coordinate.value(), distance.value(), cells.value(), line)
    lines_compare_as_counts(self, coordinate.value(), distance.value(), cells.value(), line + 1)
  }

  proof if @reaches(coordinate) { rounding_stays_in_range(line, cells.value(), 1 << 60) }

  Line.of(line) else fail Obstacle.too_large
}

fn Axis.snapped(self, extent: Extent) -> Span {
  claim if succeeds { @is_snapped(result, extent.low, extent.high) }
  claim if fails {
    fails :too_large and not (@reaches(extent.low) and @reaches(extent.high))
  }

  Span { low: @line_near(extent.low, :floor), high: @line_near(extent.high, :ceiling) }
}

// Returns the ground that these cells cover.
pub fn Lattice.bounds(self, area: Area) -> Bounds {
  Bounds { x: @x.extent(area.x), y: @y.extent(area.y) }
}

pub spec fn Lattice.reaches(self, bounds: Bounds) -> Bool {
  @x.reaches(bounds.x.low)
    and @x.reaches(bounds.x.high)
    and @y.reaches(bounds.y.low)
    and @y.reaches(bounds.y.high)
}

// Returns the fewest cells that cover all of this ground.
pub fn Lattice.snapped(self, bounds: Bounds) -> Area {
  claim if succeeds {
    @x.is_snapped(result.x, bounds.x.low, bounds.x.high)
      and @y.is_snapped(result.y, bounds.y.low, bounds.y.high)
  }

  claim if fails { fails :too_large and not @reaches(bounds) }

  Area { x: @x.snapped(bounds.x), y: @y.snapped(bounds.y) }
}

// One grid as it lies on the map.
pub data Footprint { parent: Size?, ratio: Ratio, lattice: Lattice, bounds: Bounds }

// The footprint is that of a grid with this area, and `scale` cells along one of the outermost's.
pub spec fn Footprint.is_at(self, area: Area, scale: Int, outermost: Lattice) -> Bool {
  opaque

  @lattice.x.divides(outermost.x, scale)
    and @lattice.y.divides(outermost.y, scale)
    and @lattice.x.is_extent(@bounds.x, area.x)
    and @lattice.y.is_extent(@bounds.y, area.y)
}

pub spec fn are_footprints(found: [Footprint], grids: [Grid], outermost: Lattice) -> Bool {
  found.size == grids.size and every at, footprint in found {
    footprint.parent == grids[at].parent
      and footprint.ratio == grids[at].ratio
      and footprint.is_at(grids[at].area, scale(grids, at), outermost)
  }
}

// Returns where each grid lies, given the lattice of the outermost one.
pub fn footprints(layout: Layout, outermost: Lattice) -> List<Footprint> {
  claim result.size == layout.grids.size
  claim are_footprints(result, layout.grids, outermost)

  var found = List<Footprint>()
  for index, grid in layout.grids {
    invariant found.size == index and every at, footprint in found {
      footprint.parent == layout.grids[at].parent
        and footprint.ratio == layout.grids[at].ratio
        and footprint.is_at(layout.grids[at].area, scale(layout.grids, at), outermost)
    }

    coarse = if grid.parent is some(parent) { found[parent].lattice } else { outermost }
    lattice = Lattice { x: coarse.x.refined(grid.ratio), y: coarse.y.refined(grid.ratio) }
    bounds = lattice.bounds(grid.area)
    footprint = Footprint { parent: grid.parent, ratio: grid.ratio, lattice, bounds }
    prove footprint.is_at(grid.area, scale(layout.grids, index), outermost) by {
      parts = if grid.parent is some(parent) { scale(layout.grids, parent) } else { 1 }
      divisions_compose(footprint.lattice.x, coarse.x, outermost.x, grid.ratio, parts)
      divisions_compose(footprint.lattice.y, coarse.y, outermost.y, grid.ratio, parts)
    }

    found.push(footprint)
  }

  found
}

// Writes the two edges. An edge that has no short decimal form is rounded inward, by less than a
// millionth of a cell, so that asking for the written area gives back the same cells.
pub fn Extent.edge_texts(self, cell: Fraction) -> (Text, Text) {
  places = cell.places_to_resolve(1_000_000)
  (@low.to_places(places, :ceiling), @high.to_places(places, :floor))
}

pub fn cell_text(cell: Fraction) -> Text {
  cell.to_places(cell.places_to_resolve(1_000_000), :half_even)
}
