// Writes a grid's new ratio into a file, along with the settings that go by the size of its cells.
import ./catalog
import ./config { Config, Direction }
import ./fraction { Fraction }
import ./ground { cell_text }
import ./layout { Layout, Zoom }
import ./namelist { Namelist }
import ./switched_off
import ./time_step
import ./values { Count, Item, Values, side_by_side }

// Returns the new dx or dy of the grid at `index` and of those inside it, on or off, in their
// columns. It goes at least as far as the column `end`.
fn new_cell_sizes(
  settings: Config,
  index: Size,
  planned: Layout,
  direction: Direction,
  end: Int,
) -> Values {
  family = planned.family_of(index)
  var sizes = Values {}, cells = List<Fraction>()
  for at, footprint in ground.footprints(planned, settings.lattice) {
    cells.push(direction.axis(footprint.lattice).cell)
    sizes.items.push(Item { value: if family[at] { cell_text(cells[at]) } else { none } })
  }

  // These may have thousands of digits, so they're left out if the file doesn't list them.
  runs = switched_off.read(settings).filter(run => run.first < end)
  for run in runs {
    parent = if switched_off.find(runs, run.parent) is some(at) {
      family.size + at
    } else {
      run.parent
    }

    cell = cells[parent].divided_by(Fraction.whole(run.ratio))
    sizes.items.push(Item {
      count: run.count,
      value: if family[run.holder] { cell_text(cell) } else { none },
    })

    cells.push(cell)
  }

  sizes
}

// Returns a list with a value in the columns of the grid at `index` and of those inside it, on or
// off. Neighbors are joined, so that a repeat which lies within them isn't split.
fn family_columns(settings: Config, index: Size) -> Values {
  family = settings.layout.family_of(index)
  var parts = family.map(is_member => (Count(1), is_member))
  for run in switched_off.read(settings) { parts.push((run.count, family[run.holder])) }

  var marks = Values {}
  for alike in parts.chunks_by(part => part.1) {
    marks.items.push(Item {
      count: alike.sum(part => part.0),
      value: if alike[0].1 { "member" } else { none },
    })
  }

  marks
}

// Returns the time steps that change in the `family`'s columns.
fn new_time_steps(steps: Values, family: Values, zoom: Zoom) -> Values {
  items = side_by_side([steps, family]).map(stretch => Item {
    count: stretch.count,
    value: if stretch.values is [some(step), some(_)] {
      time_step.zoomed(step, zoom)
    } else {
      none
    },
  })

  Values { items }
}

// Returns the file with a grid's planned ratio, and with the cell sizes and the time steps that
// follow from it.
pub fn written(settings: Config, index: Size, planned: Layout) -> Namelist {
  var file = copy settings.file
  (was, now) = (settings.layout.grids[index].ratio, planned.grids[index].ratio)
  if now == was { return file }

  edit group = file.groups[settings.grid_group]
  group.set("parent_grid_ratio", index, "{now}")
  if group.value("parent_time_step_ratio", index)?.to_int() == was {
    group.set("parent_time_step_ratio", index, "{now}")
  }

  for direction in Direction.all {
    group.change(direction.cell, (edit sizes) => {
      sizes.overwrite(new_cell_sizes(settings, index, planned, direction, sizes.size()))
    })
  }

  family = family_columns(settings, index)
  for name in catalog.time_steps {
    group.change(name, (edit steps) => {
      steps.overwrite(new_time_steps(steps, family, Zoom { from: was, to: now }))
    })
  }

  file
}
