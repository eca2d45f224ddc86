// Compares the grids that a namelist.wps and a namelist.input describe.
import ./config { Config, Direction, parent_start, point_count, starts_on_a_line }
import ./layout { Grid, is_tree }

// A setting, and its number in each file. `grid` is an index, and is none for max_dom.
pub data Difference { grid: Size?, name: Text, wps: Text, input: Text }

// The files have the very same grids, and the same cells unless those are in different units.
pub spec fn agree(wps: Config, input: Config) -> Bool {
  wps.layout.grids == input.layout.grids
    and (wps.is_lat_lon()
      or (wps.lattice.x.cell == input.lattice.x.cell
        and wps.lattice.y.cell == input.lattice.y.cell))
}

fn compare<T: Equal + Shown>(
  edit found: List<Difference>,
  grid: Size?,
  name: Str,
  wps: T,
  input: T,
) {
  claim found.is_empty() == ((old found).is_empty() and wps == input)

  if wps != input {
    found.push(Difference { grid, name, wps: "{wps}", input: "{input}" })
  }
}

fn compare_places(edit found: List<Difference>, at: Size, wps: [Grid], input: [Grid]) {
  proved require at < wps.size, at < input.size, is_tree(wps), is_tree(input)
  proved require starts_on_a_line(wps[at]), starts_on_a_line(input[at])
  claim if found.is_empty() { (old found).is_empty() }
  claim if (old found).is_empty() and every earlier in 0..at { wps[earlier] == input[earlier] } {
    found.is_empty() == (wps[at] == input[at])
  }

  (first, second) = (wps[at], input[at])
  if first.parent is some(first_parent) and second.parent is some(second_parent) {
    compare(edit found, at, "parent_id", first_parent + 1, second_parent + 1)
    compare(edit found, at, "parent_grid_ratio", Int(first.ratio), Int(second.ratio))
    for direction in Direction.all {
      first_start = parent_start(first, wps[first_parent], direction)
      second_start = parent_start(second, input[second_parent], direction)
      compare(edit found, at, direction.start, first_start, second_start)
    }
  }

  for direction in Direction.all {
    (first_size, second_size) = (point_count(first, direction), point_count(second, direction))
    compare(edit found, at, direction.last, first_size, second_size)
  }
}

// Returns max_dom if it differs, and then the settings that do for each grid that both have on.
pub fn differences(wps: Config, input: Config) -> List<Difference> {
  claim result.is_empty() == agree(wps, input)

  (first, second) = (wps.layout.grids, input.layout.grids)
  var found = List<Difference>()
  compare(edit found, none, "max_dom", Int(first.size), Int(second.size))

  compare_places(edit found, 0, first, second)
  if not wps.is_lat_lon() {
    compare(edit found, 0, "dx", wps.lattice.x.cell, input.lattice.x.cell)
    compare(edit found, 0, "dy", wps.lattice.y.cell, input.lattice.y.cell)
  }

  spec starts_alike = found.is_empty()
  for at in 1..min(first.size, second.size) {
    invariant found.is_empty()
      == (starts_alike and every earlier in 0..at { first[earlier] == second[earlier] })

    compare_places(edit found, at, first, second)
  }

  found
}
