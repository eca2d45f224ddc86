// Writes a plan into a file's settings.
import big { Integer }
import ./catalog { Overrides }
import ./change { Change }
import ./columns
import ./config { Config, Direction, parent_start, point_count }
import ./fraction { Fraction }
import ./ground
import ./layout { Layout }
import ./namelist { Group, Namelist }
import ./new_ratio
import ./switched_off { Run }
import ./values { Values }

// Sets a column, but leaves a value that's already right as it was spelled.
fn set_integer(edit list: Values, index: Size, number: Int) {
  if list.get(index)?.to_int() != number { list.set(index, "{number}") }
}

fn write_geometry(edit group: Group, planned: Layout) {
  for direction in Direction.all {
    group.change(direction.last, (edit sizes) => {
      for index, grid in planned.grids {
        set_integer(edit sizes, index, point_count(grid, direction))
      }
    })

    group.change(direction.start, (edit starts) => {
      for index, grid in planned.grids {
        parent = grid.parent else continue
        set_integer(edit starts, index, parent_start(grid, planned.grids[parent], direction))
      }
    })
  }
}

// Writes into a list the `number` of each run for which it changes. `added` columns have come in
// before the runs.
fn write_runs(edit list: Values, was: [Run], now: [Run], added: Int, number: fn(Run) -> Integer) {
  for at, run in was {
    new = number(now[at])
    if new != number(run) { list.fill(run.first + added, run.count, new.decimal()) }
  }
}

// Keeps the switched-off grids over the same ground when a move or an add changes their parents.
fn write_switched_off(edit group: Group, settings: Config, change: Change, planned: Layout) {
  runs = switched_off.read(settings)
  kept = switched_off.kept(runs, settings.layout, change, planned)
  added = planned.grids.size - settings.layout.grids.size
  for direction in Direction.all {
    group.change(direction.start, (edit starts) => {
      write_runs(edit starts, runs, kept, added, run => run.place(direction).start)
    })

    group.change(direction.last, (edit sizes) => {
      write_runs(edit sizes, runs, kept, added, run => run.place(direction).points)
    })
  }
}

// Keeps the map's origin on the same ground when the outermost grid changes. Only a namelist.wps
// can gain ref_x and ref_y.
fn write_reference(edit group: Group, settings: Config, planned: Layout) {
  if not settings.has_reference
      and (not settings.is_wps() or planned.has_center_of(settings.layout)) {
    return
  }

  (was, now) = (settings.layout.grids[0].area, planned.grids[0].area)
  for direction in Direction.all {
    shift = direction.span(now).low - direction.span(was).low
    if shift == 0 and settings.has_reference { continue }
    group.set(direction.reference, 0, "{settings.reference(direction).minus(Fraction(shift))}")
  }
}

// Returns the file as it's to be saved.
pub fn rewritten(
  settings: Config,
  change: Change,
  planned: Layout,
  overrides: Overrides,
) -> Namelist {
  claim if change is not :move(_, _, _) { columns.keeps_unrelated(result, settings, overrides) }

  var file = match change {
    :move(grid, _, _) => new_ratio.written(settings, grid, planned)
    :add(parent, _, _) => {
      nest = ground.footprints(planned, settings.lattice)[planned.grids.size - 1]
      columns.added(settings, parent, nest, overrides)
    }
    :remove(grid) => columns.removed(settings, grid, overrides)
  }

  edit group = file.groups[settings.grid_group]
  write_geometry(edit group, planned)
  if change is not :remove(_) { write_switched_off(edit group, settings, change, planned) }
  write_reference(edit group, settings, planned)
  file
}
