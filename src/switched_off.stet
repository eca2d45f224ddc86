// The grids past max_dom, which come back when the user raises it.
//
// The model ignores them until then, so they needn't fit, and their numbers have no limits. A few
// repeats can describe billions of them, so they're kept in runs and apart from the Layout.
import big { Integer }
import ./config { Config, Direction }
import ./layout { Area, Grid, Layout, Line, Margin, Ratio, Span }
import ./values { Column, Count, Stretch, side_by_side }

// A grid's i_parent_start and e_we, or its j_parent_start and e_sn.
pub data Place { start: Integer, points: Integer }

// `count` grids that are alike, from the column `first`. `parent` is a column too.
pub data Run { first: Column, count: Count, parent: Column, ratio: Integer, x: Place, y: Place }

pub fn Run.place(self, direction: Direction) -> Place {
  match direction {
    :x => @x
    :y => @y
  }
}

const placing_lists: List<Text> = [
  "parent_id", "parent_grid_ratio", "i_parent_start", "e_we", "j_parent_start", "e_sn",
]

// Returns none if the columns are spare.
fn read_run(first: Column, stretch: Stretch) -> Run? {
  numbers = stretch.values.filter_map(value => Integer.parse_decimal(try value))
  [parent_id, ratio, i_start, e_we, j_start, e_sn] = numbers else return none
  parent = try parent_id.to_int()
  if not (1 <= parent <= first) or ratio.sign() <= 0 { return none }

  Run {
    first,
    count: stretch.count,
    parent: parent - 1,
    ratio,
    x: Place { start: i_start, points: e_we },
    y: Place { start: j_start, points: e_sn },
  }
}

// Returns the switched-off grids, which go as far as the first spare column.
pub fn read(settings: Config) -> List<Run> {
  group = settings.file.groups[settings.grid_group]
  var runs = List<Run>(), next: Column = settings.layout.grids.size
  for stretch in side_by_side(placing_lists.map(name => group.get(name).starting_at(next))) {
    runs.push(read_run(next, stretch) else break)
    next += stretch.count
  }

  runs
}

pub fn count(runs: [Run]) -> Int { runs.sum(run => run.count) }

fn Place.span(self, parent: Span, ratio: Ratio) -> Span? {
  first = @start.add_int(parent.low - 1).mul_int(ratio)
  low = try Line.of(try first.to_int())
  high = try Line.of(try first.add(@points).sub_int(1).to_int())
  if low < high { Span { low, high } } else { none }
}

// Returns the grid that raising max_dom would give, or none if its numbers don't make one.
fn Run.as_grid(self, parent: Area) -> Grid? {
  ratio = try Ratio.of(try @ratio.to_int())
  area = Area { x: try @x.span(parent.x, ratio), y: try @y.span(parent.y, ratio) }
  Grid { parent: Size(@parent), ratio, area }
}

// Returns the runs that fitted their parents before a move, and don't after it.
pub fn crowded_out(settings: Config, moved: Layout, margin: Margin) -> List<Run> {
  read(settings).filter(run => {
    // A parent that's switched off is as it was.
    parent = settings.layout.grids.get(run.parent) else return false
    grid = run.as_grid(parent.area) else return false
    grid.flaw(parent.area, margin) is none
      and grid.flaw(moved.grids[run.parent].area, margin) is not none
  })
}
