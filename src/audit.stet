// Compares a file with the one that an edit made of it, before that's saved. It works out for
// itself what the edit may change. But like the code that did the editing, it reads the files
// through config and namelist, and uses the catalog, switched_off.read and values.side_by_side. So
// it can't catch a mistake in those.
import ./catalog { Overrides, Setting }
import ./change { Change }
import ./config { Config, Direction }
import ./fraction { Fraction }
import ./ground { Footprint }
import ./namelist { Group }
import ./switched_off { Run }
import ./values { Item, Values, side_by_side }

// The settings of one group that an edit may change. Those that are `worked_out` place or number
// the grids. The `lists` only gain or lose a column, and those that go `by_ratio` change only where
// a new ratio reaches.
data Editable { worked_out: List<Text>, lists: List<Text> = [], by_ratio: List<Text> = [] }

fn editable(before: Config, at: Size, change: Change, overrides: Overrides) -> Editable {
  var worked_out = List<Text>()
  if at == before.grid_group {
    worked_out.append(["e_we", "e_sn", "i_parent_start", "j_parent_start", "ref_x", "ref_y"])
    if change is not :move(_, _, _) { worked_out.append(["grid_id", "parent_id"]) }
    renumbers =
      change is :remove(_) or (change is :add(_, _, _) and not switched_off.read(before).is_empty())
    if renumbers { worked_out.append(["move_id", "adaptation_domain"]) }
  }

  if change is :move(grid, ratio, _) {
    if at != before.grid_group or ratio == before.layout.grids[grid].ratio {
      return Editable { worked_out }
    }

    return Editable {
      worked_out,
      by_ratio: ["parent_grid_ratio", "parent_time_step_ratio", "dx", "dy"] + catalog.time_steps,
    }
  }

  if at == before.count_group { worked_out.push("max_dom") }
  (group, grid_count) = (before.file.groups[at], before.layout.grids.size)
  var lists = group.names().filter(name => {
    setting = Setting {
      group: group.name,
      in_grid_group: at == before.grid_group,
      name,
      value_count: group.size_of(name),
      grid_count,
      is_wps: before.is_wps(),
    }

    catalog.is_per_grid(setting, overrides) and not worked_out.has(name)
  })

  // A first nest may need these lists started.
  if at == before.grid_group and grid_count == 1 {
    for name in ["parent_grid_ratio", "parent_time_step_ratio"] {
      if group.value(name, 0) is none { worked_out.push(name) }
    }

    lists.retain(name => not worked_out.has(name))
  }

  Editable { worked_out, lists }
}

// Whether each of the first `count` grids, unless it was removed, has the value that it had.
fn keeps_list(before: Group, after: Group, name: Str, count: Size, removed: Size?) -> Bool {
  claim result == every grid in 0..count {
    grid == removed
      or after.value(name, if removed is some(gone) and grid > gone { grid - 1 } else { grid })
        == before.value(name, grid)
  }

  (was, now) = (before.columns(name, count), after.columns(name, count))
  gone = removed else count
  every grid in 0..count {
    grid == gone or now[if grid > gone { grid - 1 } else { grid }] == was[grid]
  }
}

// Returns a list with a value in each column that a new ratio for the grid at `moved` may change.
fn reached_columns(before: Config, moved: Size, name: Str) -> Values {
  goes_by_cells = name is "dx" | "dy" or catalog.time_steps.has(name)
  var items = List<Item>()
  for at, grid in before.layout.grids {
    inherited = if goes_by_cells and grid.parent is some(parent) {
      items[parent].value
    } else {
      none
    }

    items.push(Item { value: if at == moved { "reached" } else { inherited } })
  }

  for run in switched_off.read(before) {
    inherited = if goes_by_cells { items[run.holder].value } else { none }
    items.push(Item { count: run.count, value: inherited })
  }

  Values { items }
}

// Whether the same columns have values, and all but the `reached` ones have those that they had.
fn keeps_unreached(take was: Values, take now: Values, take reached: Values) -> Bool {
  side_by_side([was, now, reached]).all(stretch => {
    stretch.values[0] == stretch.values[1] or stretch.values.all(value => value is not none)
  })
}

// Rule 5, for the lists: every other grid still has its own value in each, time steps included.
pub fn keeps_values(before: Config, after: Config, change: Change, overrides: Overrides) -> Bool {
  (was, now) = (before.file.groups, after.file.groups)
  removed = if change is :remove(grid) { some(grid) } else { none }
  was.size == now.size and every at, group in was {
    names = editable(before, at, change, overrides)
    names.lists.all(name => keeps_list(group, now[at], name, before.layout.grids.size, removed))
      and (change is not :move(moved, _, _) or names.by_ratio.all(name => {
        keeps_unreached(group.get(name), now[at].get(name), reached_columns(before, moved, name))
      }))
  }
}

// Rule 5, for the rest: every other setting, every comment and all the text outside the groups is
// as it was written, and in the same order.
pub fn keeps_the_rest(before: Config, after: Config, change: Change, overrides: Overrides) -> Bool {
  (was, now) = (before.file.groups, after.file.groups)
  before.file.closing == after.file.closing and was.size == now.size and every at, group in was {
    names = editable(before, at, change, overrides)
    edited = Set.of(names.worked_out + names.lists + names.by_ratio)
    group.text_apart_from(edited) == now[at].text_apart_from(edited)
  }
}

// Whether two lists have the same values in their first `count` columns, which may be billions.
fn starts_alike(take was: Values, take now: Values, count: Int) -> Bool {
  var compared = 0
  for stretch in side_by_side([was, now]) {
    if compared < count and stretch.values[0] != stretch.values[1] { return false }
    compared += stretch.count
  }

  true
}

// Returns a switched-off grid's low edge and its length. The edge is on the map if its parent is
// one of the grids that are on, and is otherwise counted from its parent's. Both go by its holder's
// cells, so they say where it lies as long as the switched-off grids keep their ratios.
fn measures(run: Run, direction: Direction, footprints: [Footprint]) -> (Fraction, Fraction) {
  (place, holder) = (run.place(direction), footprints[run.holder])
  cell = direction.axis(holder.lattice).cell
  offset = cell.scaled_by(Fraction.whole(place.start.sub_int(1)))
  edge = if direction is :x { holder.bounds.x.low } else { holder.bounds.y.low }
  (
    if run.parent == run.holder { edge.plus(offset) } else { offset },
    cell.scaled_by(Fraction.whole(place.points.sub_int(1))),
  )
}

// Returns the column that a grid has after the change, if any. `count` grids were on.
fn column_after(change: Change, column: Int, count: Size) -> Int? {
  match change {
    :add(_, _, _) if column >= count => column + 1
    :remove(grid) if column == grid => none
    :remove(grid) if column > grid => column - 1
    else => column
  }
}

fn keeps_places(before: Config, after: Config, change: Change, was: [Run]) -> Bool {
  (old_grids, new_grids) = (before.footprints(), after.footprints())
  now = switched_off.read(after)
  switched_off.count(now) >= switched_off.count(was) and was.all(run => {
    // The edit may have split this run, or joined it to another.
    first = run.first - old_grids.size + new_grids.size
    start = now.partition_point(each => each.first + each.count <= first)
    end = now.partition_point(each => each.first < first + run.count)
    now[start..end].all(each => {
      each.parent == column_after(change, run.parent, old_grids.size)
        and each.ratio == run.ratio
        and Direction.all.all(direction => {
          measures(each, direction, new_grids) == measures(run, direction, old_grids)
        })
    })
  })
}

// Rule 6: every switched-off grid is over the same ground, and has its own value in every list.
pub fn keeps_switched_off(
  before: Config,
  after: Config,
  change: Change,
  overrides: Overrides,
) -> Bool {
  runs = switched_off.read(before)
  if runs.is_empty() { return true }

  (was, now, count) = (before.file.groups, after.file.groups, switched_off.count(runs))
  keeps_places(before, after, change, runs) and was.size == now.size and every at, group in was {
    editable(before, at, change, overrides).lists.all(
      name => starts_alike(
        group.get(name).starting_at(before.layout.grids.size),
        now[at].get(name).starting_at(after.layout.grids.size),
        count,
      )
    )
  }
}
