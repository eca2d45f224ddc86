// Compares the grids that a namelist.wps and a namelist.input describe.
import ./config { Config, Direction, parent_start, point_count }
import ./layout { Grid }

// A setting, and its number in each file. `grid` is an index, and is none for max_dom.
pub data Difference { grid: Size?, name: Text, wps: Text, input: Text }

fn compare<T: Equal + Shown>(
  edit found: List<Difference>,
  grid: Size?,
  name: Str,
  wps: T,
  input: T,
) {
  if wps != input {
    found.push(Difference { grid, name, wps: "{wps}", input: "{input}" })
  }
}

fn compare_places(edit found: List<Difference>, at: Size, wps: [Grid], input: [Grid]) {
  (first, second) = (wps[at], input[at])
  if first.parent is some(first_parent) and second.parent is some(second_parent) {
    compare(edit found, at, "parent_id", first_parent + 1, second_parent + 1)
    compare(edit found, at, "parent_grid_ratio", Int(first.ratio), Int(second.ratio))
    for direction in Direction.all {
      first_start = parent_start(first, wps[first_parent], direction)
      second_start = parent_start(second, input[second_parent], direction)
      compare(edit found, at, direction.start, first_start, second_start)
    }
  }

  for direction in Direction.all {
    (first_size, second_size) = (point_count(first, direction), point_count(second, direction))
    compare(edit found, at, direction.last, first_size, second_size)
  }
}

// Returns max_dom if it differs, and then the settings that do for each grid that both have on.
pub fn differences(wps: Config, input: Config) -> List<Difference> {
  (first, second) = (wps.layout.grids, input.layout.grids)
  var found = List<Difference>()
  compare(edit found, none, "max_dom", Int(first.size), Int(second.size))

  compare_places(edit found, 0, first, second)
  if not wps.is_lat_lon() {
    compare(edit found, 0, "dx", wps.lattice.x.cell, input.lattice.x.cell)
    compare(edit found, 0, "dy", wps.lattice.y.cell, input.lattice.y.cell)
  }

  for at in 1..min(first.size, second.size) { compare_places(edit found, at, first, second) }
  found
}
