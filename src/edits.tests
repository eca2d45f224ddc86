// Edits of one file in memory. Switched-off grids and new ratios each have an edits_*.tests of
// their own, which uses the helpers here.
import random
import ./checks { is_as_expected }
import ./fraction { Fraction }
import ./ground { Bounds }
import ./layout { Fault }
import ./requests { Edges, extent }
import ./samples { changed, input, nest_in, with_max_dom, with_settings, wps }
import ./styles

pub fn km(distance: Int) -> Fraction { Fraction(distance * 1000) }

pub fn edges(west: Int, east: Int, south: Int, north: Int) -> Edges {
  Edges { west: km(west), east: km(east), south: km(south), north: km(north) }
}

pub const same = Edges { west: none, east: none, south: none, north: none }

pub type Far = Int where -3000 <= it <= 3000

pub fn after(text: Str, request: Request, may_grow: Bool = false) -> Text {
  Text.from_latin1(apply(text, request, Choices { may_grow }).bytes)
}

// Returns a namelist.input with five grids, of which the last three have no nests.
pub fn five_grids() -> Text { after(after(input(), nest_in(0)), nest_in(1, 5)) }

type Few = Int where 1 <= it <= 12

type Method = Int where 0 <= it <= 2

// Returns each grid's vertical levels, as WRF reads them. Once any grid is refined by method 2,
// each takes the next e_vert of them in turn.
fn levels_in(text: Str) -> List<styles.Columns> {
  found = styles.settings(text)
  in_turn = found["vert_refine_method"].has("2")
  var rest = found["eta_levels"][..], levels = List<styles.Columns>()
  for size in found["e_vert"] {
    levels.push(copy rest.first_items(size?.to_int() else panic("a number")))
    if in_turn { rest = rest[levels[levels.size - 1].size..] }
  }

  levels
}

// Moving a grid

test "moving a grid snaps it outward, and offsets its nest to stay put" {
  text = each(wps(), input())
  expect after(text, :move(1, edges(-400, 700, -300, 500), none)) == changed(text, [
    ("1, 31, 31", "1, 36, 16"),
    ("1, 26, 31", "1, 29, 22"),
    ("101, 121, 151", "101, 124, 151"),
    ("81, 91, 91", "81, 94, 91"),
  ])
}

test "an edge that's left out stays" {
  expect after(wps(), :move(2, Edges { ..same, east: km(90) }, none))
    == changed(wps(), [("151", "121")])
  expect after(wps(), :move(each(0..3), same, none)) == wps()
  expect after(wps(), :move(2, Edges { ..same, west: km(180) }, none)) fails :empty_area(:x)
}

test "a move splits the shorthand that it has to" {
  text = changed(wps(), [("1, 31, 31", "1, 2*31")])
  expect after(text, :move(2, Edges { ..same, west: km(-261) }, none))
    == changed(wps(), [("1, 31, 31", "1, 31, 32"), ("151", "148")])
}

test "a move mends the grid's own partial cells, but is refused over another's" {
  ragged = changed(wps(), [("151", "150")])
  expect after(ragged, :move(2, same, none)) == wps()
  expect after(ragged, :move(1, same, none)) fails :blocked(:misfit(_), _)
}

// Growing, and the center of grid 1

test "parents grow the same way in both kinds of file" {
  text = each(wps(), input())
  request = Request.move(2, Edges { ..same, east: km(1350) }, none)
  expect after(text, request) fails :needs_room(_, 5)
  expect after(text, request, may_grow: true)
    == changed(text, [("1, 31, 31", "1, 38, 31"), ("101, 121, 151", "115, 217, 541")])
  expect apply(text, request, Choices { may_grow: true }).grown == [0, 1]
}

test "--grow keeps a centered grid 1 on its center, and both files in step" (x: Far, y: Far) {
  pinned = with_settings(wps(), ["ref_x = 50.5", "ref_y = 40.5"])
  wanted = Bounds { x: extent(:x, km(x), km(x + 50)), y: extent(:y, km(y), km(y + 50)) }
  request = each(Request.move(2, edges(x, x + 50, y, y + 50), none), :add(each(0..3), 3, wanted))
  grown = config.read(after(pinned, request, may_grow: true)).footprints()
  expect grown[0].bounds.x.low == grown[0].bounds.x.high.times(-1)
  expect grown[0].bounds.y.low == grown[0].bounds.y.high.times(-1)
  expect is_as_expected(grown, config.read(after(input(), request, may_grow: true)).footprints())
}

test "moving the outermost grid off its center pins the reference point" {
  request = Request.move(0, Edges { ..same, west: km(-1080) }, none)
  moved = after(wps(), request)
  expect moved == changed(wps(), [
    ("1, 31, 31", "1, 21, 31"),
    ("101,", "91,"),
    ("GEOG/',\n", "GEOG/',\n ref_x = 40.5,\n ref_y = 40.5,\n"),
  ])

  // Once it's pinned, it grows only on the side that needs it.
  expect after(moved, :move(1, Edges { ..same, west: km(-1080) }, none), may_grow: true)
    == changed(moved, [
      ("1, 21, 31", "1, 6, 91"),
      ("91, 121", "96, 181"),
      ("ref_x = 40.5", "ref_x = 45.5"),
    ])
}

test "a namelist.input's outermost grid can be resized only about its center" {
  expect after(input(), :move(0, Edges { ..same, west: km(-1080) }, none)) fails :off_center
  expect after(input(), :move(0, Edges { ..same, west: km(-1080), east: km(1080) }, none))
    == changed(input(), [("1, 31, 31", "1, 21, 31"), ("101,", "81,")])
}

// The largest sizes

test "a size that the model can't hold is refused" {
  expect after(
    wps(),
    :move(2, Edges { ..same, east: km(each(1 << 33, 1 << 50)) }, none),
    may_grow: true,
  ) fails :blocked(:too_large, _)
  expect after(wps(), :move(3, same, none)) fails :no_such_grid(3, 3)
}

test "the largest size that the model can hold is accepted, and no more" {
  text = "&geogrid e_we = 2, e_sn = 2, dx = 1, dy = 1, ref_x = 0.5, ref_y = 0.5 /"
  expect after(text, :move(0, Edges { ..same, north: Fraction(2_147_483_646) }, none))
    == changed(text, [("e_sn = 2", "e_sn = 2147483647")])
  expect after(
    text,
    :move(0, Edges { ..same, north: Fraction(2_147_483_647) }, none),
  ) fails :blocked(:too_large, _)
}

test "growing isn't suggested if it would make a parent too large" {
  far = Edges { ..same, west: km(1 << 40), east: km((1 << 40) + 900) }
  expect after(wps(), :move(2, far, none)) fails :blocked(:misfit(Fault { nest: 2, .. }), 5)
  expect after(wps(), :move(2, far, none), may_grow: true) fails :blocked(:too_large, 5)
}

// Adding a grid

test "a new grid gets a column in each list of a namelist.wps" {
  expect after(wps(), nest_in(1)) == changed(wps(), [
    ("max_dom = 3", "max_dom = 4"),
    ("3*'2026", "4*'2026"),
    ("1, 1, 2,", "1, 1, 2, 2,"),
    ("1, 2*3", "1, 3*3"),
    ("1, 31, 31", "1, 31, 31, 58"),
    ("1, 26, 31", "1, 26, 31, 43"),
    ("151,", "151, 19,"),
    ("91, 91,", "91, 91, 19,"),
    ("'30s',", "'30s', '2m',"),
  ])
}

test "a new grid in a namelist.input has its parent's physics, and a nest's boundary" {
  added = after(input(), nest_in(0, 7))
  expect added.contains("= 27000, 9000, 3000, 3857.143,\n dy")
    and added.contains("= 1, 2, 3, 4,\n parent_id              = 0, 1, 2, 1,\n")
    and added.contains("parent_time_step_ratio = 1, 3, 3, 7,\n")
    and added.contains("= 2*1, 0, 1,  ! the finest")
    and added.contains("= .true., 3*.false.,\n nested                 = .false., 3*.true.,\n")
    and added.contains("0.65, 0.4, 0.2, 0.0,\n")
}

test "a first nest gets the lists that it needs" {
  text = "&share\n end_date = 'd',\n/\n&geogrid\n e_we = 21,\n e_sn = 21,\n dx = 9e3, dy = 9e3\n/\n"
  expect after(text, nest_in(0)) == """
    &share
     end_date = 'd', 'd',
     max_dom = 2,
    /
    &geogrid
     e_we = 21, 19,
     e_sn = 21, 19,
     dx = 9e3, dy = 9e3
     parent_id = 1, 1,
     parent_grid_ratio = 1, 3,
     i_parent_start = 1, 8,
     j_parent_start = 1, 8,
    /

    """
}

test "a first nest in a namelist.input gets that file's lists too" {
  text = "&domains\n e_we = 21,\n e_sn = 21,\n dx = 9e3, dy = 9e3,\n parent_grid_ratio = , 7,\n/\n"
  expect after(text, nest_in(0)) == """
    &domains
     e_we = 21, 19,
     e_sn = 21, 19,
     dx = 9e3, 3000, dy = 9e3, 3000,
     parent_grid_ratio = 1, 3,
     parent_id = 1, 1,
     i_parent_start = 1, 8,
     j_parent_start = 1, 8,
     grid_id = 1, 2,
     parent_time_step_ratio = 1, 3,
     max_dom = 2,
    /

    """
}

test "max_dom goes in an empty &share, after its comment" {
  grids = "&geogrid e_we = 21, e_sn = 21, dx = 9e3, dy = 9e3 /"
  expect after("&share ! none\n/\n{grids}", nest_in(0))
    .starts_with("&share ! none\n max_dom = 2,\n/\n")
}

test "a new grid takes over a spare column" {
  text = changed(with_max_dom(wps(), 2), [("1, 1, 2,", "1, 1, 0,")])
  expect after(text, nest_in(1)) == changed(wps(), [
    ("1, 31, 31", "1, 31, 58"),
    ("1, 26, 31", "1, 26, 43"),
    ("151,", "19,"),
    ("91, 91,", "91, 19,"),
    ("'30s'", "'2m'"),
  ])
}

test "a new grid doesn't keep a spare value where its parent has the default" {
  text = changed(with_max_dom(wps(), 2), [("1, 1, 2,", "1, 1, 0,"), ("'10m', '2m',", "'10m', ,")])
  expect after(text, nest_in(1)).contains("geog_data_res     = '10m', , 1*,\n")
}

// Removing a grid

test "removing the grid that was just added gives back the same file" {
  text = each(wps(), input(), wps().replace("\n", "\r\n"))
  expect after(after(text, nest_in(each(0..3))), :remove(3)) == text
}

test "removing a grid renumbers the later ones, and what refers to them" {
  five = after(after(input(), nest_in(0)), nest_in(3, 5), may_grow: true)
  four = after(with_settings(five, ["move_id = 2*5, 2"]), :remove(2))
  expect four.contains("= 1, 2, 3, 4,\n parent_id              = 0, 1, 1, 3,\n")
    and four.contains("= 27000, 9000, 9000, 1800,\n dy")
    and four.contains("= 180, 60, 180, 180,\n")
    and four.contains("= 4*8,\n")
    and four.contains("move_id = 2*4, 2,")
    and four.contains("max_dom                = 4,")
  expect after(four, :remove(3)) fails :is_named(3, :move_id)
}

test "the adaptive time step follows its grid when an earlier one is removed" {
  text = with_settings(five_grids(), ["adaptation_domain = 4"])
  expect after(text, :remove(2)).contains("adaptation_domain = 3,")
}

test "after a remove, a setting that names a grid still names the same one" {
  (name, named, removed) = (each("move_id", "adaptation_domain"), each(0..5), each(2..5))
  text = with_settings(five_grids(), ["{name} = {named + 1}"])
  now = apply(text, :remove(removed), Choices {}).settings catch Refusal(_) {
    expect named == removed
    return
  }

  number = now.file.groups[now.grid_group].value(name, 0)?.to_int() else panic("a number")
  expect now.footprints().get(number - 1) == config.read(text).footprints()[named]
}

test "spare columns move down with the rest" {
  text = changed(with_max_dom(input(), 2), [("81, 91, 91,", "81, 91,")])
  left = after(text, :remove(1))
  expect left.contains("= 1, 2,\n parent_id              = 0, 1,\n")
    and left.contains("= 101, 151,\n")
}

// Groups and lists that aren't per grid

test "max_dom in a group that the model doesn't read counts for nothing" {
  kept = "&share_old\n max_dom = 1,\n/\n"
  request = Request.move(0, Edges { ..same, west: km(-1080) }, none)
  expect after(kept + wps(), request) == kept + after(wps(), request)

  pasted = "&share\n max_dom = 3,\n/\n"
  expect after(pasted + input(), :remove(2)) == pasted + after(input(), :remove(2))
}

// The model reads each setting from the first group of the right name, and skips all the others.
test "a group that the model skips makes no difference to an edit" (number: Few, is_above: Bool) {
  (text, name) = each((wps(), "share_old"), (input(), "share"), (input(), "bdy_control_old"))
  setting = if text == input() { each("max_dom", "spec_bdy_width") } else { "max_dom" }
  skipped = "&{name} {setting} = {number} /\n"
  (above, below) = if is_above { (skipped, "") } else { ("", skipped) }
  request = each(nest_in(1), :remove(2), :move(2, Edges { ..same, east: km(1350) }, none))
  expect after(above + text + below, request, may_grow: true)
    == above + after(text, request, may_grow: true) + below
}

test "removing a grid doesn't remove a storm" {
  storms = "&tc\n num_storm = 3,\n latc_loc = 15., 20., 25.,\n/\n"
  expect after(input() + storms, :remove(2)) == after(input(), :remove(2)) + storms
}

// These groups' lists count storms, outer loops or instruments, whatever they're called.
test "an edit leaves alone the groups that have nothing for each grid" (values: List<u8>, id: u8) {
  name = each("tc", "TC", "wrfvar{id % 23 + 1}")
  other = "&{name} list{id} = {values.map(value => "{value}, ").join("")}/\n"
  request = each(nest_in(each(0..3)), :remove(2))
  expect after(input() + other, request) == after(input(), request) + other
}

test "no add or remove gives a grid another's vertical levels" (methods: [Method; 4], seed: Int) {
  var rng = random.new(seed)
  lists: List<(Str, styles.Columns)> = [
    ("vert_refine_method", ([0] + methods[..]).map(method => some("{method}"))),
    ("eta_levels", List.filled_by(40, level => some("0.{99 - level}"))),
  ]
  text = five_grids().replace("eta_levels", "unused") + styles.group(edit rng, "levels", lists, [])
  request = each(nest_in(each(0..2)), :remove(each(2..5)))
  saved = after(text, request) catch Refusal(_) {
    expect methods.has(2)
    return
  }

  var expected = levels_in(text)
  if request is :remove(grid) { _ = expected.remove(grid) } else { expected.push(expected[0]) }
  expect levels_in(saved) == expected
}
