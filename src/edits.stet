// Carries out one request, from the bytes of a settings file to its new bytes.
import ./catalog { Overrides }
import ./columns
import ./config { Config, Direction, Invalid, parent_start, point_count }
import ./fraction { Fraction }
import ./ground { Bounds, Extent, Footprint }
import ./layout { Fault, Layout, Margin, Obstacle, Ratio, Rules, all_fit }
import ./namelist { Group, Namelist }
import ./values { Values }

// An edge that's left out stays where it is.
pub data Edges { west: Fraction?, east: Fraction?, south: Fraction?, north: Fraction? }

// Grids are given by index.
pub type Request =
  | move(grid: Size, edges: Edges)
  | add(parent: Size, ratio: Ratio, wanted: Bounds)
  | remove(grid: Size)

// `margin` is none if the user leaves it to the file.
pub data Choices {
  margin: Margin? = none,
  may_grow: Bool = false,
  overrides: Overrides = Overrides {},
}

// `needs_room` is a fault that would go away if parents were allowed to grow.
pub type Refusal =
  | blocked(obstacle: Obstacle, margin: Margin)
  | needs_room(fault: Fault, margin: Margin)
  | no_such_grid(grid: Size, count: Size)
  | too_many_grids
  | empty_area(Direction)
  | off_center
  | has_preset_move(grid: Size)

// `grown` has the grids that were enlarged to make room, and `changed` names the edited settings.
pub data Outcome { bytes: List<u8>, settings: Config, grown: List<Size>, changed: List<Text> }

fn require_grid(settings: Config, grid: Size) {
  claim succeeds == (grid < settings.layout.grids.size)

  count = settings.layout.grids.size
  if grid >= count { fail Refusal.no_such_grid(grid, count) }
}

pub fn extent(direction: Direction, low: Fraction, high: Fraction) -> Extent {
  if not low.is_below(high) { fail Refusal.empty_area(direction) }
  Extent { low, high }
}

fn Edges.applied_to(self, bounds: Bounds) -> Bounds {
  Bounds {
    x: extent(:x, @west else bounds.x.low, @east else bounds.x.high),
    y: extent(:y, @south else bounds.y.low, @north else bounds.y.high),
  }
}

fn plan(settings: Config, request: Request, rules: Rules) -> Layout {
  footprints = settings.footprints()
  match request {
    :move(grid, edges) => {
      require_grid(settings, grid)
      wanted = edges.applied_to(footprints[grid].bounds)

      // The outermost grid snaps to its own cells, since its nests lie on those.
      lattice = footprints[footprints[grid].parent else grid].lattice
      settings.layout.with_moved(grid, lattice.snapped(wanted), rules)
    }
    :add(parent, ratio, wanted) => {
      require_grid(settings, parent)
      if footprints.size >= config.max_grids { fail Refusal.too_many_grids }
      settings.layout.with_added(parent, ratio, footprints[parent].lattice.snapped(wanted), rules)
    }
    :remove(grid) => {
      require_grid(settings, grid)
      if columns.has_preset_move(settings, grid) { fail Refusal.has_preset_move(grid) }
      settings.layout.without(grid, rules.margin)
    }
  }
}

// Sets a column, but leaves a value that's already right as it was spelled.
fn set_integer(edit list: Values, index: Size, number: Int) {
  if i32.of(number) is none { fail Obstacle.too_large }
  if list.get(index)?.to_int() != number { list.set(index, "{number}") }
}

fn write_geometry(edit group: Group, planned: Layout) {
  for direction in Direction.all {
    group.change(direction.last, (edit sizes) => {
      for index, grid in planned.grids {
        set_integer(edit sizes, index, point_count(grid, direction))
      }
    })

    group.change(direction.start, (edit starts) => {
      for index, grid in planned.grids {
        parent = grid.parent else continue
        set_integer(edit starts, index, parent_start(grid, planned.grids[parent], direction))
      }
    })
  }
}

// Keeps the map's origin on the same ground when the outermost grid changes.
fn write_reference(edit group: Group, settings: Config, planned: Layout) {
  (was, now) = (settings.layout.grids[0].area, planned.grids[0].area)
  keeps_center = Direction.all.all(direction => {
    direction.span(was).low + direction.span(was).high
      == direction.span(now).low + direction.span(now).high
  })

  if settings.is_centered and keeps_center { return }
  if settings.is_centered and not settings.is_wps() { fail Refusal.off_center }

  for direction in Direction.all {
    shift = direction.span(now).low - direction.span(was).low
    if shift == 0 and not settings.is_centered { continue }
    group.set(direction.reference, 0, "{settings.reference(direction).minus(Fraction(shift))}")
  }
}

fn rewritten(
  settings: Config,
  request: Request,
  planned: Layout,
  overrides: Overrides,
) -> Namelist {
  var file = match request {
    :move(_, _) => copy settings.file
    :add(parent, _, _) => {
      nest = ground.footprints(planned, settings.lattice)[planned.grids.size - 1]
      columns.added(settings, parent, nest, overrides)
    }
    :remove(grid) => columns.removed(settings, grid, overrides)
  }

  write_geometry(edit file.groups[settings.grid_group], planned)
  write_reference(edit file.groups[settings.grid_group], settings, planned)
  file
}

fn is_same_ground(a: Footprint, b: Footprint) -> Bool {
  a.parent == b.parent
    and a.ratio == b.ratio
    and a.bounds == b.bounds
    and a.lattice.x.cell == b.lattice.x.cell
    and a.lattice.y.cell == b.lattice.y.cell
}

// Reads the new bytes as a later run would, so that a slip in writing them is never saved.
fn read_back(bytes: [u8], expected: [Footprint], margin: Margin) -> Config {
  claim if succeeds { all_fit(result.layout.grids, margin) }

  settings = config.read(bytes)
  found = settings.footprints()
  is_right = found.size == expected.size
    and every at, footprint in found { is_same_ground(footprint, expected[at]) }
  if not is_right or not settings.layout.faults(margin).is_empty() {
    panic("the edited file doesn't describe the planned grids")
  }

  settings
}

fn grown(before: Layout, after: Layout, request: Request) -> List<Size> {
  if request is :remove(_) { return [] }

  var found = List<Size>()
  for at, grid in before.grids {
    if request is :move(moved, _) and at == moved { continue }
    if after.grids[at].area != grid.area { found.push(at) }
  }

  found
}

// Names what's in the way, and whether growing would get past it.
fn refusal(obstacle: Obstacle, settings: Config, request: Request, rules: Rules) -> Refusal {
  :misfit(fault) = obstacle else return :blocked(obstacle, rules.margin)
  _ = plan(settings, request, Rules { ..rules, may_grow: true }) catch Obstacle(_) {
    return :blocked(obstacle, rules.margin)
  }

  :needs_room(fault, rules.margin)
}

// A misspelled name would otherwise leave the list that the user meant to the usual rule.
fn require_settings(file: Namelist, overrides: Overrides) {
  for name in overrides.per_grid + overrides.leave {
    if not file.groups.any(group => group.names().has(name)) {
      fail Invalid { message: "the file has no setting named {name}" }
    }
  }
}

// Returns the names of the settings that an edit added or changed.
fn changed_names(before: Namelist, after: Namelist) -> List<Text> {
  var names = List<Text>()
  for at, group in after.groups {
    names.append(
      group.names().filter(name => not group.get(name).has_same_values(before.groups[at].get(name)))
    )
  }

  names
}

pub fn apply(bytes: [u8], request: Request, choices: Choices) -> Outcome {
  settings = config.read(bytes)
  margin = settings.margin(choices.margin)
  require_settings(settings.file, choices.overrides)

  // Growing a centered grid evenly needs no ref_x, so it comes out the same in both kinds of file.
  rules = Rules { margin, may_grow: choices.may_grow, keeps_center: settings.is_centered }
  {
    planned = plan(settings, request, rules)
    file = rewritten(settings, request, planned, choices.overrides)
    edited = file.bytes()
    Outcome {
      settings: read_back(edited, ground.footprints(planned, settings.lattice), margin),
      bytes: edited,
      grown: grown(settings.layout, planned, request),
      changed: changed_names(settings.file, file),
    }
  } catch Obstacle(obstacle) {
    fail refusal(obstacle, settings, request, rules)
  }
}
