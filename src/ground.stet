// Converts between a grid's cells and flat map coordinates.
import ./fraction { Fraction }
import ./layout { Area, Layout, Line, Obstacle, Ratio, Span }
import ./rational { Rational, equals_add_alike, equals_compare_alike, scaling_keeps_sign }

// Lines of cells along one axis. Line 0 is at the coordinate `corner`.
pub data Axis { corner: Fraction, cell: Fraction } where Fraction(0).is_below(cell)

// Where one grid's cells lie on the map.
pub data Lattice { x: Axis, y: Axis }

// A stretch of ground along one axis.
pub data Extent { low: Fraction, high: Fraction } where low.is_below(high)

pub data Bounds { x: Extent, y: Extent }

// The coordinate of a line of cells.
pub spec fn Axis.position(self, line: Int) -> Rational {
  @corner.value().plus(@cell.value().times(line))
}

// The span covers all that's wanted, and wouldn't with one cell less at either end.
pub spec fn Axis.is_snapped(self, span: Span, low: Fraction, high: Fraction) -> Bool {
  @position(span.low).is_at_most(low.value())
    and low.value().is_below(@position(span.low + 1))
    and @position(span.high - 1).is_below(high.value())
    and high.value().is_at_most(@position(span.high))
}

// The coordinate is no more cells away than can be counted.
pub spec fn Axis.reaches(self, coordinate: Fraction) -> Bool {
  @position(-(1 << 60)).is_at_most(coordinate.value())
    and coordinate.value().is_at_most(@position(1 << 60))
}

fn Axis.refined(self, ratio: Ratio) -> Axis {
  Axis { corner: @corner, cell: @cell.divided_by(Fraction(ratio)) }
}

fn Axis.extent(self, span: Span) -> Extent {
  Extent { low: @corner.plus(@cell.times(span.low)), high: @corner.plus(@cell.times(span.high)) }
}

// A coordinate is past a line just if the count of cells up to it is past the line's number.
proof fn lines_compare_as_counts(
  axis: Axis,
  coordinate: Rational,
  distance: Rational,
  cells: Rational,
  line: Int,
) {
  spec corner = axis.corner.value()
  spec cell = axis.cell.value()

  require distance.is_equal_to(coordinate.plus(corner.times(-1)))
  require cells.top * distance.bottom * cell.top == distance.top * cell.bottom * cells.bottom

  claim axis.position(line).is_at_most(coordinate) == (line * cells.bottom <= cells.top)
  claim coordinate.is_at_most(axis.position(line)) == (cells.top <= line * cells.bottom)

  prove cell.top > 0
  length = cell.times(line)
  excess = length.top * distance.bottom - distance.top * length.bottom
  scaling_keeps_sign(
    line * cells.bottom - cells.top,
    distance.bottom * cell.top,
    excess,
    cells.bottom,
  )
  equals_compare_alike(distance, coordinate.plus(corner.times(-1)), length)
}

proof fn rounding_stays_in_range(whole: Int, number: Rational, limit: Int) {
  require (whole - 1) * number.bottom < number.top < (whole + 1) * number.bottom
  require number.top.abs() <= number.bottom * limit
  claim whole.abs() <= limit
}

fn Axis.line_near(self, coordinate: Fraction, rounding: Round) -> Line {
  claim if succeeds and rounding is :floor {
    @position(result).is_at_most(coordinate.value())
      and coordinate.value().is_below(@position(result + 1))
  }

  claim if succeeds and rounding is :ceiling {
    @position(result - 1).is_below(coordinate.value())
      and coordinate.value().is_at_most(@position(result))
  }

  claim if fails { fails :too_large and not @reaches(coordinate) }

  distance = coordinate.minus(@corner)
  cells = distance.divided_by(@cell)
  proof {
    lines_compare_as_counts(self, coordinate.value(), distance.value(), cells.value(), -(1 << 60))
    lines_compare_as_counts(self, coordinate.value(), distance.value(), cells.value(), 1 << 60)
  }

  line = cells.to_int(rounding) else fail Obstacle.too_large
  proof {
    lines_compare_as_counts(self, coordinate.value(), distance.value(), cells.value(), line - 1)
    lines_compare_as_counts(self, coordinate.value(), distance.value(), cells.value(), line)
    lines_compare_as_counts(self, coordinate.value(), distance.value(), cells.value(), line + 1)
  }

  prove if @reaches(coordinate) { cells.value().top.abs() <= cells.value().bottom * (1 << 60) }
  prove (line - 1) * cells.value().bottom < cells.value().top < (line + 1) * cells.value().bottom
  proof if @reaches(coordinate) { rounding_stays_in_range(line, cells.value(), 1 << 60) }

  Line.of(line) else fail Obstacle.too_large
}

fn Axis.snapped(self, extent: Extent) -> Span {
  claim if succeeds { @is_snapped(result, extent.low, extent.high) }
  claim if fails {
    fails :too_large and not (@reaches(extent.low) and @reaches(extent.high))
  }

  Span { low: @line_near(extent.low, :floor), high: @line_near(extent.high, :ceiling) }
}

// Returns the ground that these cells cover.
pub fn Lattice.bounds(self, area: Area) -> Bounds {
  Bounds { x: @x.extent(area.x), y: @y.extent(area.y) }
}

pub spec fn Lattice.reaches(self, bounds: Bounds) -> Bool {
  @x.reaches(bounds.x.low)
    and @x.reaches(bounds.x.high)
    and @y.reaches(bounds.y.low)
    and @y.reaches(bounds.y.high)
}

// Returns the fewest cells that cover all of this ground.
pub fn Lattice.snapped(self, bounds: Bounds) -> Area {
  claim if succeeds {
    @x.is_snapped(result.x, bounds.x.low, bounds.x.high)
      and @y.is_snapped(result.y, bounds.y.low, bounds.y.high)
  }

  claim if fails { fails :too_large and not @reaches(bounds) }

  Area { x: @x.snapped(bounds.x), y: @y.snapped(bounds.y) }
}

// One grid as it lies on the map.
pub data Footprint { parent: Size?, ratio: Ratio, lattice: Lattice, bounds: Bounds }

// Returns where each grid lies, given the lattice of the outermost one.
pub fn footprints(layout: Layout, outermost: Lattice) -> List<Footprint> {
  claim result.size == layout.grids.size
  claim every at, footprint in result { footprint.parent == layout.grids[at].parent }

  var found = List<Footprint>()
  for grid in layout.grids {
    coarse = if grid.parent is some(parent) { found[parent].lattice } else { outermost }
    lattice = Lattice { x: coarse.x.refined(grid.ratio), y: coarse.y.refined(grid.ratio) }
    bounds = lattice.bounds(grid.area)
    found.push(Footprint { parent: grid.parent, ratio: grid.ratio, lattice, bounds })
  }

  found
}

// Writes the two edges. An edge that has no short decimal form is rounded inward, by less than a
// millionth of a cell, so that asking for the written area gives back the same cells.
pub fn Extent.edge_texts(self, cell: Fraction) -> (Text, Text) {
  places = cell.places_to_resolve(1_000_000)
  (@low.to_places(places, :ceiling), @high.to_places(places, :floor))
}

pub fn cell_text(cell: Fraction) -> Text {
  cell.to_places(cell.places_to_resolve(1_000_000), :half_even)
}
