// Compares runs of edits with a slow model that works in meters, and reads files in its own way.
import ./catalog { Overrides }
import ./edits
import ./fraction { Fraction }
import ./ground { Bounds, Extent }
import ./requests { Choices, Edges, Refusal, Request }

// This divides by 2, 3 or 6 as often as `max_grids` allows.
const outer_cell = 7776
const max_grids = 6
pub const margin = 2

// `edges` are west, east, south and north. `tag` is the grid's value in an unrelated list.
pub data Patch { parent: Int, cell: Int, edges: [Int; 4], tag: Int }

pub data World { patches: List<Patch> }

pub fn World.is_centered(self) -> Bool {
  [west, east, south, north] = @patches[0].edges
  west == -east and south == -north
}

fn outward(side: Int) -> Int {
  if side % 2 == 0 { -1 } else { 1 }
}

// How far `outer` reaches past `inner` on one side.
fn clearance(outer: [Int; 4], inner: [Int; 4], side: Int) -> Int {
  (outer[side] - inner[side]) * outward(side)
}

fn World.has_room(self, at: Int, side: Int) -> Bool {
  parent = @patches[@patches[at].parent]
  clearance(parent.edges, @patches[at].edges, side) >= margin * parent.cell
}

// Walks each edge of the parent to the line of its cells that's just outside the wanted edge.
fn snapped(parent: Patch, wanted: [Int; 4]) -> [Int; 4] {
  var edges = parent.edges
  for side in 0..4 {
    step = outward(side) * parent.cell
    while clearance(edges, wanted, side) < 0 { edges[side] += step }
    while clearance(edges, wanted, side) >= parent.cell { edges[side] -= step }
  }

  edges
}

fn World.make_room(edit self, at: Int) {
  if at == 0 { return }

  parent = @patches[at].parent
  step = @patches[@patches[parent].parent].cell
  grows_evenly = parent == 0 and @is_centered()
  for side in 0..4 {
    while not @has_room(at, side) {
      @patches[parent].edges[side] += outward(side) * step
      if grows_evenly { @patches[0].edges[side ^ 1] -= outward(side) * step }
    }
  }

  @make_room(parent)
}

// Returns the world with this grid placed, or none if that has to be refused.
fn World.placed(take self, at: Int, wanted: [Int; 4], may_grow: Bool) -> World? {
  if wanted[0] >= wanted[1] or wanted[2] >= wanted[3] { return none }

  @patches[at].edges = snapped(@patches[@patches[at].parent], wanted)
  if may_grow { @make_room(at) }
  for nest in 1..@patches.size {
    if not [0, 1, 2, 3].all(side => @has_room(nest, side)) { return none }
  }

  self
}

pub fn World.is_within(self, at: Int, outer: Int) -> Bool {
  at == outer or (at > 0 and @is_within(@patches[at].parent, outer))
}

// Returns the world with `ratio` of a nest's cells along each of its parent's. The other grids keep
// their edges and their ratios.
pub fn World.with_cells(self, at: Int, ratio: Int) -> World {
  var patches = copy @patches
  patches[at].cell = patches[patches[at].parent].cell / ratio
  for nest in at + 1..patches.size {
    parent = patches[nest].parent
    patches[nest].cell = patches[parent].cell / (@patches[parent].cell / @patches[nest].cell)
  }

  World { patches }
}

fn World.is_on_lines(self) -> Bool {
  @patches.all(patch => {
    parent = @patches[patch.parent]
    [0, 1, 2, 3].all(side => clearance(parent.edges, patch.edges, side) % parent.cell == 0)
  })
}

fn World.without(take self, at: Int) -> World? {
  if at == 0 or @patches.any(patch => patch.parent == at) { return none }

  _ = @patches.remove(at)
  for edit patch in @patches {
    if patch.parent > at { patch.parent -= 1 }
  }

  self
}

// Returns a setting's values with the repeats written out. Each setting here has its own line.
fn values_of(text: Str, name: Str) -> List<F64> {
  line = text.lines().first_where(each => each.starts_with(" {name} =")) else return []
  var values = List<F64>()
  for word in (line.cut('=').1 else "").replace(",", " ").words() {
    (first, second) = word.cut('*')
    count = if second is none { 1 } else { first.to_int() else panic("a count") }
    values.grow_by(count, (second else first).to_float() else panic("a number"))
  }

  values
}

fn whole(number: F64) -> Int {
  expect number == number.round()
  number.to_int() else panic("a small number")
}

// Works out where the file puts its grids, as WRF's user guide describes.
pub fn patches_in(text: Str) -> List<Patch> {
  var patches = List<Patch>()
  count = whole(values_of(text, "max_dom")[0])
  for name in ["parent_id", "parent_grid_ratio", "e_we", "e_sn", "tag"] {
    expect values_of(text, name).size == count
  }

  for at in 0..count {
    parent = whole(values_of(text, "parent_id")[at]) - 1
    ratio = whole(values_of(text, "parent_grid_ratio")[at])
    cell = if at == 0 { outer_cell } else { patches[parent].cell / ratio }
    var edges = [0; 4]
    for (side, end, start, reference) in [
      (0, "e_we", "i_parent_start", "ref_x"),
      (2, "e_sn", "j_parent_start", "ref_y"),
    ] {
      points = values_of(text, end)[at]
      edges[side] = if at == 0 {
        whole((0.5 - (values_of(text, reference).first() else points / 2.0)) * F64(cell))
      } else {
        patches[parent].edges[side] + (whole(values_of(text, start)[at]) - 1) * patches[parent].cell
      }

      edges[side + 1] = edges[side] + (whole(points) - 1) * cell
    }

    patches.push(Patch { parent, cell, edges, tag: whole(values_of(text, "tag")[at]) })
  }

  patches
}

const first_file = """
  &geogrid
   max_dom = 3,
   parent_id = 3*1,
   parent_grid_ratio = 1, 2*3,
   i_parent_start = 1, 4, 12,
   j_parent_start = 1, 2*5,
   e_we = 22, 2*19,
   e_sn = 3*19,
   tag = 2*7, 8,
   dx = 7776,
   dy = 7776,
  /

  """

pub type Pick = Int where 0 <= it < max_grids

const ratios = [1, 2, 3, 6]
pub type RatioPick = Int where 0 <= it < 4

// How far to push an edge, in quarters of a cell.
pub type Push = Int where -24 <= it <= 24

pub type Step =
  | move(grid: Pick, pushes: [Push; 4], may_grow: Bool)
  | add(parent: Pick, is_finer: Bool, pushes: [Push; 4], may_grow: Bool)
  | remove(grid: Pick)
  | rescale(grid: Pick, ratio: RatioPick, pushes: [Push; 4]?, may_grow: Bool)

fn pushed(edges: [Int; 4], pushes: [Push; 4], cell: Int) -> [Int; 4] {
  var moved = edges
  for side in 0..4 { moved[side] += pushes[side] * cell / 4 }
  moved
}

fn fractions(edges: [Int; 4]) -> [Fraction; 4] {
  [Fraction(edges[0]), Fraction(edges[1]), Fraction(edges[2]), Fraction(edges[3])]
}

// Returns a step as a request, and the world that should come of it.
pub fn expectation(world: World, step: Step) -> (Request, Bool, World?)? {
  match step {
    :move(pick, pushes, may_grow) => {
      at = pick % world.patches.size
      patch = world.patches[at]
      wanted = pushed(patch.edges, pushes, world.patches[patch.parent].cell)
      [west, east, south, north] = fractions(wanted)
      (
        :move(at, Edges { west, east, south, north }, none),
        may_grow,
        world.placed(at, wanted, may_grow),
      )
    }
    :add(pick, is_finer, pushes, may_grow) => {
      parent = pick % world.patches.size
      (outer, ratio) = (world.patches[parent], if is_finer { 3 } else { 2 })
      wanted = pushed(pushed(outer.edges, [10, -10, 10, -10], outer.cell), pushes, outer.cell)
      if world.patches.size == max_grids or wanted[0] >= wanted[1] or wanted[2] >= wanted[3] {
        return none
      }

      [west, east, south, north] = fractions(wanted)
      bounds = Bounds { x: Extent { low: west, high: east }, y: Extent { low: south, high: north } }
      larger = World {
        patches: world.patches + [Patch { ..outer, parent, cell: outer.cell / ratio }],
      }

      (:add(parent, ratio, bounds), may_grow, larger.placed(world.patches.size, wanted, may_grow))
    }
    :rescale(pick, ratio_pick, pushes, may_grow) => {
      (at, ratio) = (pick % world.patches.size, ratios[ratio_pick])
      patch = world.patches[at]
      wanted = pushed(patch.edges, pushes else [0; 4], world.patches[patch.parent].cell)
      [west, east, south, north] = fractions(wanted)
      edges = if pushes is none {
        Edges { west: none, east: none, south: none, north: none }
      } else {
        Edges { west, east, south, north }
      }

      request = Request.move(at, edges, ratio)
      if at == 0 or not world.with_cells(at, ratio).is_on_lines() {
        return (request, may_grow, none)
      }

      (request, may_grow, world.with_cells(at, ratio).placed(at, wanted, may_grow))
    }
    :remove(pick) =>
      (:remove(pick % world.patches.size), false, world.without(pick % world.patches.size))
  }
}

test "a run of edits agrees with the model" (steps: List<Step>) {
  // The origin is grid 1's center, whether or not the file says so, or is off it on one axis.
  origin = each(
    "",
    " ref_x = 11\n ref_y = 9.5\n",
    " ref_x = 11\n ref_y = 9\n",
    " ref_x = 3\n ref_y = 9.5\n",
  )
  var text = first_file.replace("/", "{origin}/")
  var world = World { patches: patches_in(text) }
  for step in steps.first_items(20) {
    (request, may_grow, expected) = expectation(world, step) else continue

    // With one grid left, nothing in the file shows that `tag` is a list, so the user has to say.
    overrides = Overrides { per_grid: if world.patches.size == 1 { ["tag"] } else { [] } }
    outcome = edits.apply(text, request, Choices { margin, may_grow, overrides }) catch Refusal(_) {
      expect expected is none
      continue
    }

    world = expected else panic("the model refuses this request")
    text = Text.from_latin1(outcome.bytes)
    expect patches_in(text) == world.patches
  }
}
