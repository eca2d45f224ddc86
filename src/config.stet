// What the settings of a WRF namelist say about its grids.
import ./fraction { Fraction }
import ./ground { Axis, Footprint, Lattice }
import ./layout { Area, Grid, Layout, Line, Margin, Ratio, Span }
import ./namelist { Group, Namelist }

// A setting is missing, or has a value that makes no sense.
pub data Invalid { message: Text }

// `grid_group` is the index of the group that describes the grids, and `count_group` that of the
// one for max_dom. `lattice` is the outermost grid's. `has_reference` says that the file gives
// ref_x and ref_y. Without them, the map's origin is that grid's center.
pub type Config {
  pub readonly file: Namelist,
  pub readonly grid_group: Size,
  pub readonly count_group: Size,
  pub readonly layout: Layout,
  pub readonly lattice: Lattice,
  pub readonly has_reference: Bool,
}
  claim every grid in @layout.grids { starts_on_a_line(grid) }

// A file can only start a nest on a line of its parent's cells, and the outermost grid at 0.
pub spec fn starts_on_a_line(grid: Grid) -> Bool {
  if grid.parent is none { return grid.area.x.low == 0 and grid.area.y.low == 0 }
  grid.area.x.low % grid.ratio == 0 and grid.area.y.low % grid.ratio == 0
}

// The settings that describe each direction.
pub table Direction | first: Str | last: Str | start: Str       | cell: Str | reference: Str {
  x                 | "s_we"     | "e_we"    | "i_parent_start" | "dx"      | "ref_x"
  y                 | "s_sn"     | "e_sn"    | "j_parent_start" | "dy"      | "ref_y"
}

pub fn Direction.span(self, area: Area) -> Span {
  match self {
    :x => area.x
    :y => area.y
  }
}

pub fn Direction.axis(self, lattice: Lattice) -> Axis {
  match self {
    :x => lattice.x
    :y => lattice.y
  }
}

// WRF's usual boundary zone.
const default_margin = 5

const quotes_and_blanks = ascii_set("'\" ")

const max_integer = 0x7fff_ffff

// WRF is usually built for at most 21 grids. Without a limit, a few repeats such as `2000000000*10`
// could describe more grids than fit in memory.
pub const max_grids = 10_000

fn invalid(name: Str, index: Size, problem: Str) -> Invalid {
  Invalid { message: "{name} for grid {index + 1} {problem}" }
}

fn has(group: Group, name: Str) -> Bool { group.size_of(name) > 0 }

fn parse_integer(text: Str, low: Int, high: Int) -> Int? {
  claim if result is some(number) { low <= number <= high }

  number = try text.to_int()
  if low <= number <= high { number } else { none }
}

// Reads the value in a grid's column.
fn integer(group: Group, name: Str, index: Size, low: Int, high: Int = max_integer) -> Int {
  claim if succeeds { low <= result <= high }

  text = group.value(name, index) else fail invalid(name, index, "is missing")
  allowed = if low == high { "{low}" } else { "a whole number from {low} to {high}" }
  parse_integer(text, low, high) else fail invalid(name, index, "has to be {allowed}, not {text}")
}

// Returns the index of the group for a setting that the model reads from the first group named
// `home`. Any other group may be an old copy, so it counts only in a file that has no such group.
fn group_for(file: Namelist, name: Str, home: Str, grid_group: Size) -> Size {
  at = file.groups.find_where(group => group.name == home)
    else return file.groups.find_where(group => has(group, name)) else grid_group
  if has(file.groups[grid_group], name) and not has(file.groups[at], name) {
    grid_group
  } else {
    at
  }
}

// Reads a setting that has one value for the whole model.
fn single_integer(group: Group, name: Str, low: Int, high: Int = max_integer) -> Int? {
  claim if succeeds and result is some(number) { low <= number <= high }

  if not has(group, name) { return none }
  parse_integer(group.value(name, 0) else "", low, high)
    else fail Invalid { message: "{name} has to be a whole number from {low} to {high}" }
}

fn real(group: Group, name: Str, index: Size) -> Fraction {
  text = group.value(name, index) else fail invalid(name, index, "is missing")
  fraction.parse(text) else fail invalid(name, index, "has to be a number, not {text}")
}

fn too_fine(index: Size) -> Invalid {
  invalid("parent_grid_ratio", index, "makes more cells than can be counted")
}

// Reads a grid's span. `parent` is its parent's span, unless it's the outermost.
fn read_span(group: Group, direction: Direction, index: Size, ratio: Ratio, parent: Span?) -> Span {
  claim if succeeds {
    if parent is none { result.low == 0 } else { result.low % ratio == 0 }
  }

  if group.value(direction.first, index) is not none {
    _ = integer(group, direction.first, index, 1, 1)
  }

  // The file counts the points at the corners of cells, from 1.
  cells = integer(group, direction.last, index, 2) - 1
  outer = parent else return Span { low: 0, high: cells }
  start = integer(group, direction.start, index, -max_integer)
  low = (i128(outer.low) + start - 1) * ratio
  Span {
    low: Line.of(low) else fail too_fine(index),
    high: Line.of(low + cells) else fail too_fine(index),
  }
}

// Reads the grid that comes after `earlier`.
fn read_grid(group: Group, earlier: [Grid]) -> Grid {
  claim if succeeds { starts_on_a_line(result) }

  index = earlier.size
  if group.value("grid_id", index) is not none {
    _ = integer(group, "grid_id", index, index + 1, index + 1)
  }

  var parent: Size? = none, ratio: Ratio = 1
  if index > 0 {
    parent = integer(group, "parent_id", index, 1, index) - 1
    ratio = integer(group, "parent_grid_ratio", index, 1)
  }

  outer = parent.map(at => earlier[at].area)
  x = read_span(group, :x, index, ratio, outer?.x)
  y = read_span(group, :y, index, ratio, outer?.y)
  Grid { parent, ratio, area: Area { x, y } }
}

// A nest's cells along one cell of the outermost grid have to be countable too. Otherwise a chain
// of nests in that grid's corner could have cell sizes with any number of digits.
fn refuse_too_fine(grids: [Grid]) {
  var scales = List<Line>()
  for index, grid in grids {
    coarse = if grid.parent is some(parent) { scales[parent] } else { 1 }
    scales.push(Line.of(i128(coarse) * grid.ratio) else fail too_fine(index))
  }
}

// The reference point is the map's origin. The file gives its place among the centers of the
// outermost grid's cells, counted from 1.
fn read_axis(group: Group, direction: Direction, outermost: Area, has_reference: Bool) -> Axis {
  cell = real(group, direction.cell, 0)
  if not Fraction(0).is_below(cell) { fail invalid(direction.cell, 0, "has to be above 0") }

  cells_to_origin = if has_reference {
    real(group, direction.reference, 0).minus(Fraction(1, 2))
  } else {
    Fraction(direction.span(outermost).high, 2)
  }

  Axis { corner: cell.scaled_by(cells_to_origin).times(-1), cell }
}

pub fn read(bytes: [u8]) -> Config {
  claim if succeeds { result.layout.grids.size <= max_grids }

  file = namelist.parse(bytes)
  grid_group = file.groups.find_where(group => has(group, "e_we"))
    else fail Invalid { message: "there are no grids here, since no group sets e_we" }
  group = file.groups[grid_group]
  if file.groups[grid_group + 1..].first_where(each => has(each, "e_we")) is some(other) {
    fail Invalid { message: "both &{group.name} and &{other.name} describe grids" }
  }

  var grids = List<Grid>()
  home = if group.name == "domains" { "domains" } else { "share" }
  count_group = group_for(file, "max_dom", home, grid_group)
  count = single_integer(file.groups[count_group], "max_dom", 1, max_grids) else 1
  for _ in 0..count { grids.push(read_grid(group, grids)) }
  refuse_too_fine(grids)

  has_reference = has(group, "ref_x") or has(group, "ref_y")
  lattice = Lattice {
    x: read_axis(group, :x, grids[0].area, has_reference),
    y: read_axis(group, :y, grids[0].area, has_reference),
  }

  Config { file, grid_group, count_group, layout: Layout { grids }, lattice, has_reference }
}

pub fn Config.footprints(self) -> List<Footprint> {
  claim ground.are_footprints(result, @layout.grids, @lattice)

  ground.footprints(@layout, @lattice)
}

// Returns the same grids, laid on the map of another file that has them too.
pub fn Config.on_map_of(self, other: Config) -> Config { Config { ..self, lattice: other.lattice } }

// Whether the map's origin is the outermost grid's center, with or without ref_x and ref_y.
pub fn Config.is_centered(self) -> Bool {
  bounds = @lattice.bounds(@layout.grids[0].area)
  bounds.x.is_centered() and bounds.y.is_centered()
}

// Whether this is a namelist.wps. A namelist.input doesn't say where on the earth its grids lie.
pub fn Config.is_wps(self) -> Bool { @file.groups[@grid_group].name == "geogrid" }

pub fn Config.is_input(self) -> Bool { @file.groups[@grid_group].name == "domains" }

// Whether this is a namelist.wps that gives dx and dy in degrees.
pub fn Config.is_lat_lon(self) -> Bool {
  projection = @file.groups[@grid_group].value("map_proj", 0) else return false
  projection.trim_chars(quotes_and_blanks).equals_no_case_ascii("lat-lon")
}

// Whether eta_levels holds each grid's vertical levels in turn, and not one set for them all.
pub fn Config.has_levels_per_grid(self) -> Bool {
  @file.groups.any(group => has(group, "eta_levels")) and @file.groups.any(group => {
    group.get("vert_refine_method").items.any(item => item.value?.to_int() == 2)
  })
}

// Returns ref_x or ref_y, even if the file leaves them to their defaults.
pub fn Config.reference(self, direction: Direction) -> Fraction {
  axis = direction.axis(@lattice)
  Fraction(1, 2).minus(axis.corner.divided_by(axis.cell))
}

pub fn Config.has_setting(self, name: Str) -> Bool {
  @file.groups.any(group => group.names().has(name))
}

// Returns the margin that nests have to keep, given the one that the user asked for, if any.
pub fn Config.margin(self, asked: Margin?) -> Margin {
  at = group_for(@file, "spec_bdy_width", "bdy_control", @grid_group)
  asked else single_integer(@file.groups[at], "spec_bdy_width", 0) else default_margin
}

// Returns a grid's e_we or e_sn.
pub fn point_count(grid: Grid, direction: Direction) -> Int {
  span = direction.span(grid.area)
  span.high - span.low + 1
}

// Returns a nest's i_parent_start or j_parent_start.
pub fn parent_start(nest: Grid, parent: Grid, direction: Direction) -> Int {
  direction.span(nest.area).coarsened(nest.ratio).low - direction.span(parent.area).low + 1
}
