// The grids past max_dom, which come back when the user raises it.
//
// The model ignores them until then, so they needn't fit, and their numbers have no limits. A few
// repeats can describe billions of them, so they're kept in runs and apart from the Layout.
import big { Integer }
import ./catalog { placing_lists }
import ./change { Change }
import ./config { Config, Direction }
import ./layout { Area, Grid, Layout, Line, Margin, Ratio, Span, Zoom, is_within }
import ./values { Column, Count, Stretch, side_by_side }

// A grid's i_parent_start and e_we, or its j_parent_start and e_sn.
pub data Place { start: Integer, points: Integer }

// `count` grids that are alike, from the column `first`. `parent` is a column too, and `holder` is
// the innermost grid around them that's on.
pub data Run {
  first: Column,
  count: Count,
  parent: Column,
  holder: Size,
  ratio: Integer,
  x: Place,
  y: Place,
}

pub fn Run.place(self, direction: Direction) -> Place {
  match direction {
    :x => @x
    :y => @y
  }
}

// Returns the index of the run that a column is in, or none if its grid is on.
pub fn find(runs: [Run], column: Column) -> Size? {
  Size.of(runs.partition_point(run => run.first <= column) - 1)
}

// Returns none if the columns are spare.
fn read_run(first: Column, stretch: Stretch, earlier: [Run]) -> Run? {
  numbers = stretch.values.filter_map(value => Integer.parse_decimal(try value))
  [parent_id, ratio, i_start, j_start, e_we, e_sn] = numbers else return none
  parent = try parent_id.to_int()
  if not (1 <= parent <= first) or ratio.sign() <= 0 { return none }

  Run {
    first,
    count: stretch.count,
    parent: parent - 1,
    holder: if find(earlier, parent - 1) is some(at) {
      earlier[at].holder
    } else {
      Size(parent - 1)
    },
    ratio,
    x: Place { start: i_start, points: e_we },
    y: Place { start: j_start, points: e_sn },
  }
}

// Returns the switched-off grids, which go as far as the first spare column.
pub fn read(settings: Config) -> List<Run> {
  group = settings.file.groups[settings.grid_group]
  var runs = List<Run>(), next: Column = settings.layout.grids.size
  for stretch in side_by_side(placing_lists.map(name => group.get(name).starting_at(next))) {
    runs.push(read_run(next, stretch, runs) else break)
    next += stretch.count
  }

  runs
}

pub fn count(runs: [Run]) -> Int { runs.sum(run => run.count) }

// Returns a count of old cells in new ones, or none if that isn't a whole number.
fn recounted(cells: Integer, zoom: Zoom) -> Integer? {
  claim (result is none) == ((cells.value() * zoom.to) % zoom.from != 0)

  if zoom.from == zoom.to { return cells }

  division = cells.mul_int(zoom.to).div_rem_truncated(Integer.from_int(zoom.from))
    else panic("a ratio is never zero")
  if division.remainder.is_zero() { division.quotient } else { none }
}

// The line that a run's start is counted from. A parent that's switched off never moves, so its own
// corner will do.
fn Run.origin(self, direction: Direction, grids: [Grid]) -> Line {
  if grids.get(@parent) is some(parent) { direction.span(parent.area).low } else { 0 }
}

// No whole numbers would put the run over the same ground in the new cells.
spec fn Run.is_stranded(self, direction: Direction, grids: [Grid], zoom: Zoom) -> Bool {
  place = @place(direction)
  origin = if grids.get(@parent) is some(parent) { direction.span(parent.area).low } else { 0 }
  ((origin + place.start.value() - 1) * zoom.to) % zoom.from != 0
    or ((place.points.value() - 1) * zoom.to) % zoom.from != 0
}

// That's so, in one direction or the other, once the grid at `grid` has this ratio.
pub spec fn Run.is_stranded_by(self, grids: [Grid], grid: Size, ratio: Ratio) -> Bool {
  moved = grids.get(grid) else return false
  zoom = Zoom { from: moved.ratio, to: ratio }
  ratio != moved.ratio
    and is_within(grids, @holder, grid)
    and (@is_stranded(:x, grids, zoom) or @is_stranded(:y, grids, zoom))
}

// Returns the same ground in new cells, if whole numbers can say it. The old start is counted from
// the line `from`, and the new one from `to`.
fn Place.kept(self, from: Line, to: Line, zoom: Zoom) -> Place? {
  Place {
    start: (try recounted(@start.add_int(from - 1), zoom)).sub_int(to - 1),
    points: (try recounted(@points.sub_int(1), zoom)).add_int(1),
  }
}

fn Run.can_stay(self, direction: Direction, grids: [Grid], zoom: Zoom) -> Bool {
  claim result == not @is_stranded(direction, grids, zoom)

  @place(direction).kept(@origin(direction, grids), 0, zoom) is not none
}

// Returns the first run that a change couldn't leave over the same ground, wherever its parent ends
// up.
pub fn stranded(settings: Config, change: Change) -> Run? {
  claim if result is some(run) {
    read(settings).has(run)
      and change is :move(grid, ratio, _)
      and run.is_stranded_by(settings.layout.grids, grid, ratio)
  }

  zooms = change.zooms(settings.layout)
  if zooms.all(zoom => zoom.from == zoom.to) { return none }

  grids = settings.layout.grids
  for run in read(settings) {
    zoom = zooms[run.holder]
    if zoom.from == zoom.to { continue }
    if not run.can_stay(:x, grids, zoom) or not run.can_stay(:y, grids, zoom) { return run }
  }

  none
}

fn Run.kept_place(self, direction: Direction, was: Layout, now: Layout, zoom: Zoom) -> Place {
  // A new grid is left out, or it would pass for the switched-off one whose column it takes.
  (from, to) = (@origin(direction, was.grids), @origin(direction, now.grids[..was.grids.size]))
  @place(direction).kept(from, to, zoom) else panic("a change that strands a grid is refused")
}

// Returns the runs in their old columns, with the places that keep their ground after a move or an
// add.
pub fn kept(runs: [Run], before: Layout, change: Change, planned: Layout) -> List<Run> {
  zooms = change.zooms(before)
  runs.map(run => Run {
    ..run,
    x: run.kept_place(:x, before, planned, zooms[run.holder]),
    y: run.kept_place(:y, before, planned, zooms[run.holder]),
  })
}

fn Place.span(self, parent: Span, ratio: Ratio) -> Span? {
  first = @start.add_int(parent.low - 1).mul_int(ratio)
  low = try Line.of(try first.to_int())
  high = try Line.of(try first.add(@points).sub_int(1).to_int())
  if low < high { Span { low, high } } else { none }
}

fn Place.own_span(self) -> Span? {
  cells = try Line.of(try @points.sub_int(1).to_int())
  if cells > 0 { Span { low: 0, high: cells } } else { none }
}

// Returns the grid that raising max_dom would give, or none if its numbers don't make one.
fn Run.as_grid(self, parent: Area) -> Grid? {
  ratio = try Ratio.of(try @ratio.to_int())
  area = Area { x: try @x.span(parent.x, ratio), y: try @y.span(parent.y, ratio) }
  Grid { parent: Size(@parent), ratio, area }
}

// Returns the cells of the run's parent. One that's switched off counts them from its own corner.
fn Run.parent_area(self, grids: [Grid], runs: [Run]) -> Area? {
  at = find(runs, @parent) else return grids[@parent].area
  Area { x: try runs[at].x.own_span(), y: try runs[at].y.own_span() }
}

fn Run.fits(self, grids: [Grid], runs: [Run], margin: Margin) -> Bool {
  parent = @parent_area(grids, runs) else return false
  @as_grid(parent) is some(grid) and grid.flaw(parent, margin) is none
}

// Returns the runs that fitted their parents before a move, and don't after it.
pub fn crowded_out(settings: Config, change: Change, moved: Layout, margin: Margin) -> List<Run> {
  was = read(settings)
  now = kept(was, settings.layout, change, moved)
  var found = List<Run>()
  for at, run in was {
    if not now[at].fits(moved.grids, now, margin) and run.fits(settings.layout.grids, was, margin) {
      found.push(run)
    }
  }

  found
}
