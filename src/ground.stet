// Converts between a grid's cells and flat map coordinates.
import ./fraction { Fraction }
import ./layout { Area, Layout, Line, Obstacle, Ratio, Span }

// Lines of cells along one axis. Line 0 is at the coordinate `corner`.
pub data Axis { corner: Fraction, cell: Fraction } where Fraction(0).is_below(cell)

// Where one grid's cells lie on the map.
pub data Lattice { x: Axis, y: Axis }

// A stretch of ground along one axis.
pub data Extent { low: Fraction, high: Fraction } where low.is_below(high)

pub data Bounds { x: Extent, y: Extent }

fn Axis.refined(self, ratio: Ratio) -> Axis {
  Axis { corner: @corner, cell: @cell.divided_by(Fraction(ratio)) }
}

fn Axis.extent(self, span: Span) -> Extent {
  Extent { low: @corner.plus(@cell.times(span.low)), high: @corner.plus(@cell.times(span.high)) }
}

fn Axis.line_near(self, coordinate: Fraction, rounding: Round) -> Line {
  line = coordinate.minus(@corner).divided_by(@cell).to_int(rounding) else fail Obstacle.too_large
  Line.of(line) else fail Obstacle.too_large
}

fn Axis.snapped(self, extent: Extent) -> Span {
  Span { low: @line_near(extent.low, :floor), high: @line_near(extent.high, :ceiling) }
}

// Returns the ground that these cells cover.
pub fn Lattice.bounds(self, area: Area) -> Bounds {
  Bounds { x: @x.extent(area.x), y: @y.extent(area.y) }
}

// Returns the fewest cells that cover all of this ground.
pub fn Lattice.snapped(self, bounds: Bounds) -> Area {
  Area { x: @x.snapped(bounds.x), y: @y.snapped(bounds.y) }
}

// One grid as it lies on the map.
pub data Footprint { parent: Size?, ratio: Ratio, lattice: Lattice, bounds: Bounds }

// Returns where each grid lies, given the lattice of the outermost one.
pub fn footprints(layout: Layout, outermost: Lattice) -> List<Footprint> {
  claim result.size == layout.grids.size

  var found = List<Footprint>()
  for grid in layout.grids {
    coarse = if grid.parent is some(parent) { found[parent].lattice } else { outermost }
    lattice = Lattice { x: coarse.x.refined(grid.ratio), y: coarse.y.refined(grid.ratio) }
    bounds = lattice.bounds(grid.area)
    found.push(Footprint { parent: grid.parent, ratio: grid.ratio, lattice, bounds })
  }

  found
}

// Writes the two edges. An edge that has no short decimal form is rounded inward, by less than a
// millionth of a cell, so that asking for the written area gives back the same cells.
pub fn Extent.edge_texts(self, cell: Fraction) -> (Text, Text) {
  places = cell.places_to_resolve(1_000_000)
  (@low.to_places(places, :ceiling), @high.to_places(places, :floor))
}

pub fn cell_text(cell: Fraction) -> Text {
  cell.to_places(cell.places_to_resolve(1_000_000), :half_even)
}
