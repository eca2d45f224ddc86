// What the user asks for, and whether a file admits it, before any question of room.
part promises

import ./audit
import ./catalog { GridReference, Overrides }
import ./change { Change }
import ./columns
import ./config { Config, Direction, Invalid }
import ./fraction { Fraction }
import ./ground { Bounds, Extent, Footprint, Lattice }
import ./layout {
  Area, Fault, Grid, Margin, Obstacle, Ratio, Rules, all_fit, is_inside, is_same_center, is_within,
}
import ./switched_off
import ./values { Column }

// An edge that's left out stays where it is.
pub data Edges { west: Fraction?, east: Fraction?, south: Fraction?, north: Fraction? }

// Grids are given by index. A move keeps the grid's ratio unless it gives one.
pub type Request =
  | move(grid: Size, edges: Edges, ratio: Ratio?)
  | add(parent: Size, ratio: Ratio, wanted: Bounds)
  | remove(grid: Size)

// `margin` is none if the user leaves it to the file.
pub data Choices {
  margin: Margin? = none,
  may_grow: Bool = false,
  overrides: Overrides = Overrides {},
}

// `needs_room` is a fault that would go away if parents were allowed to grow.
pub type Refusal =
  | blocked(obstacle: Obstacle, margin: Margin)
  | needs_room(fault: Fault, margin: Margin)
  | no_such_grid(grid: Size, count: Size)
  | too_many_grids
  | empty_area(Direction)
  | off_center
  | has_no_parent
  | is_named(grid: Size, reference: GridReference)
  | has_switched_off_nest(nest: Column, parent: Size)
  | strands_switched_off(nest: Column, parent: Column)
  | levels_per_grid

pub fn Choices.rules(self, settings: Config) -> Rules {
  claim if succeeds {
    result.may_grow == @may_grow and result.margin == settings.margin(@margin)
  }

  claim if succeeds { result.keeps_center == settings.is_centered() }

  // Growing a centered grid evenly needs no ref_x, so it comes out the same in both kinds of file.
  Rules {
    margin: settings.margin(@margin),
    may_grow: @may_grow,
    keeps_center: settings.is_centered(),
  }
}

// A misspelled name would otherwise leave the list that the user meant to the usual rule.
pub fn require_settings(settings: Config, overrides: Overrides) {
  for name in overrides.per_grid + overrides.leave {
    if not settings.has_setting(name) {
      fail Invalid { message: "the file has no setting named {name}" }
    }
  }
}

fn require_grid(settings: Config, grid: Size) {
  claim succeeds == (grid < settings.layout.grids.size)

  count = settings.layout.grids.size
  if grid >= count { fail Refusal.no_such_grid(grid, count) }
}

pub fn extent(direction: Direction, low: Fraction, high: Fraction) -> Extent {
  if not low.is_below(high) { fail Refusal.empty_area(direction) }
  Extent { low, high }
}

fn Edges.applied_to(self, bounds: Bounds) -> Bounds {
  Bounds {
    x: extent(:x, @west else bounds.x.low, @east else bounds.x.high),
    y: extent(:y, @south else bounds.y.low, @north else bounds.y.high),
  }
}

fn snapped(lattice: Lattice, wanted: Bounds, margin: Margin) -> Area {
  lattice.snapped(wanted) catch obstacle { fail Refusal.blocked(obstacle, margin) }
}

// Puts a request in terms of cells.
fn in_cells(settings: Config, request: Request, margin: Margin) -> Change {
  claim if succeeds {
    request.means(result, settings.footprints()) and result.suits(settings.layout.grids)
  }

  claim if fails refusal { request.is_ruled_out_by(refusal, settings.footprints()) }
  claim if fails :is_named(grid, reference) { columns.names_grid(settings, reference, grid) }
  claim if fails :has_switched_off_nest(nest, grid) { is_switched_off_in(settings, nest, grid) }
  claim if fails :strands_switched_off(nest, parent) { request.strands(settings, nest, parent) }
  claim if request is :move(0, _, some(_)) { fails }
  claim never fails Refusal.levels_per_grid

  footprints = settings.footprints()
  match request {
    :move(grid, edges, ratio) => {
      require_grid(settings, grid)
      if grid == 0 and ratio is not none { fail Refusal.has_no_parent }
      wanted = edges.applied_to(footprints[grid].bounds)

      // The outermost grid snaps to its own cells, since its nests lie on those.
      lattice = footprints[footprints[grid].parent else grid].lattice
      change =
        Change.move(grid, ratio else footprints[grid].ratio, snapped(lattice, wanted, margin))
      if switched_off.stranded(settings, change) is some(run) {
        fail Refusal.strands_switched_off(run.first, run.parent)
      }

      change
    }
    :add(parent, ratio, wanted) => {
      require_grid(settings, parent)
      if footprints.size >= config.max_grids { fail Refusal.too_many_grids }
      :add(parent, ratio, snapped(footprints[parent].lattice, wanted, margin))
    }
    :remove(grid) => {
      require_grid(settings, grid)

      // The outermost grid is refused by the plan, since it would stay even without its nests.
      if grid > 0
          and switched_off.read(settings).first_where(run => run.parent == grid) is some(run) {
        fail Refusal.has_switched_off_nest(run.first, grid)
      }

      for reference in GridReference.all {
        if columns.names_grid(settings, reference, grid) { fail Refusal.is_named(grid, reference) }
      }

      :remove(grid)
    }
  }
}

// Whether a request would put eta_levels out of step with the grids, without the user's leave.
fn upsets_levels(settings: Config, request: Request, overrides: Overrides) -> Bool {
  request is not :move(_, _, _)
    and settings.has_levels_per_grid()
    and not overrides.leave.has("eta_levels")
}

// Puts a request in terms of cells, unless it's ruled out however much room there is.
pub fn admitted(
  settings: Config,
  request: Request,
  margin: Margin,
  overrides: Overrides,
) -> Change {
  change = in_cells(settings, request, margin)
  if upsets_levels(settings, request, overrides) { fail Refusal.levels_per_grid }
  change
}
