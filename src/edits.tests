import random
import ./samples { changed, input, nest_in, with_max_dom, with_settings, wps }
import ./styles

fn km(distance: Int) -> Fraction { Fraction(distance * 1000) }

fn edges(west: Int, east: Int, south: Int, north: Int) -> Edges {
  Edges { west: km(west), east: km(east), south: km(south), north: km(north) }
}

const same = Edges { west: none, east: none, south: none, north: none }

fn after(text: Str, request: Request, may_grow: Bool = false) -> Text {
  Text.from_latin1(apply(text, request, Choices { may_grow }).bytes)
}

test "moving a grid snaps it outward, and offsets its nest to stay put" {
  text = each(wps(), input())
  expect after(text, :move(1, edges(-400, 700, -300, 500), none)) == changed(text, [
    ("1, 31, 31", "1, 36, 16"),
    ("1, 26, 31", "1, 29, 22"),
    ("101, 121, 151", "101, 124, 151"),
    ("81, 91, 91", "81, 94, 91"),
  ])
}

test "an edge that's left out stays" {
  expect after(wps(), :move(2, Edges { ..same, east: km(90) }, none))
    == changed(wps(), [("151", "121")])
  expect after(wps(), :move(each(0..3), same, none)) == wps()
  expect after(wps(), :move(2, Edges { ..same, west: km(180) }, none)) fails :empty_area(:x)
}

test "a move splits the shorthand that it has to" {
  text = changed(wps(), [("1, 31, 31", "1, 2*31")])
  expect after(text, :move(2, Edges { ..same, west: km(-261) }, none))
    == changed(wps(), [("1, 31, 31", "1, 31, 32"), ("151", "148")])
}

test "parents grow the same way in both kinds of file" {
  text = each(wps(), input())
  request = Request.move(2, Edges { ..same, east: km(1350) }, none)
  expect after(text, request) fails :needs_room(_, 5)
  expect after(text, request, may_grow: true)
    == changed(text, [("1, 31, 31", "1, 38, 31"), ("101, 121, 151", "115, 217, 541")])
  expect apply(text, request, Choices { may_grow: true }).grown == [0, 1]
}

test "moving the outermost grid off its center pins the reference point" {
  request = Request.move(0, Edges { ..same, west: km(-1080) }, none)
  moved = after(wps(), request)
  expect moved == changed(wps(), [
    ("1, 31, 31", "1, 21, 31"),
    ("101,", "91,"),
    ("GEOG/',\n", "GEOG/',\n ref_x = 40.5,\n ref_y = 40.5,\n"),
  ])

  // Once it's pinned, it grows only on the side that needs it.
  expect after(moved, :move(1, Edges { ..same, west: km(-1080) }, none), may_grow: true)
    == changed(moved, [
      ("1, 21, 31", "1, 6, 91"),
      ("91, 121", "96, 181"),
      ("ref_x = 40.5", "ref_x = 45.5"),
    ])
}

test "a namelist.input's outermost grid can be resized only about its center" {
  expect after(input(), :move(0, Edges { ..same, west: km(-1080) }, none)) fails :off_center
  expect after(input(), :move(0, Edges { ..same, west: km(-1080), east: km(1080) }, none))
    == changed(input(), [("1, 31, 31", "1, 21, 31"), ("101,", "81,")])
}

test "a move mends the grid's own partial cells, but is refused over another's" {
  ragged = changed(wps(), [("151", "150")])
  expect after(ragged, :move(2, same, none)) == wps()
  expect after(ragged, :move(1, same, none)) fails :blocked(:misfit(_), _)
}

test "a size that the model can't hold is refused" {
  expect after(
    wps(),
    :move(2, Edges { ..same, east: km(each(1 << 33, 1 << 50)) }, none),
    may_grow: true,
  ) fails :blocked(:too_large, _)
  expect after(wps(), :move(3, same, none)) fails :no_such_grid(3, 3)
}

test "a new grid gets a column in each list of a namelist.wps" {
  expect after(wps(), nest_in(1)) == changed(wps(), [
    ("max_dom = 3", "max_dom = 4"),
    ("3*'2026", "4*'2026"),
    ("1, 1, 2,", "1, 1, 2, 2,"),
    ("1, 2*3", "1, 3*3"),
    ("1, 31, 31", "1, 31, 31, 58"),
    ("1, 26, 31", "1, 26, 31, 43"),
    ("151,", "151, 19,"),
    ("91, 91,", "91, 91, 19,"),
    ("'30s',", "'30s', '2m',"),
  ])
}

test "a new grid in a namelist.input has its parent's physics, and a nest's boundary" {
  added = after(input(), nest_in(0, 7))
  expect added.contains("= 27000, 9000, 3000, 3857.143,\n dy")
    and added.contains("= 1, 2, 3, 4,\n parent_id              = 0, 1, 2, 1,\n")
    and added.contains("parent_time_step_ratio = 1, 3, 3, 7,\n")
    and added.contains("= 2*1, 0, 1,  ! the finest")
    and added.contains("= .true., 3*.false.,\n nested                 = .false., 3*.true.,\n")
    and added.contains("0.65, 0.4, 0.2, 0.0,\n")
}

test "a first nest gets the lists that it needs" {
  text = "&share\n end_date = 'd',\n/\n&geogrid\n e_we = 21,\n e_sn = 21,\n dx = 9e3, dy = 9e3\n/\n"
  expect after(text, nest_in(0)) == """
    &share
     end_date = 'd', 'd',
     max_dom = 2,
    /
    &geogrid
     e_we = 21, 19,
     e_sn = 21, 19,
     dx = 9e3, dy = 9e3
     parent_id = 1, 1,
     parent_grid_ratio = 1, 3,
     i_parent_start = 1, 8,
     j_parent_start = 1, 8,
    /

    """
}

test "a first nest in a namelist.input gets that file's lists too" {
  text = "&domains\n e_we = 21,\n e_sn = 21,\n dx = 9e3, dy = 9e3,\n parent_grid_ratio = , 7,\n/\n"
  expect after(text, nest_in(0)) == """
    &domains
     e_we = 21, 19,
     e_sn = 21, 19,
     dx = 9e3, 3000, dy = 9e3, 3000,
     parent_grid_ratio = 1, 3,
     parent_id = 1, 1,
     i_parent_start = 1, 8,
     j_parent_start = 1, 8,
     grid_id = 1, 2,
     parent_time_step_ratio = 1, 3,
     max_dom = 2,
    /

    """
}

test "max_dom goes in an empty &share, after its comment" {
  grids = "&geogrid e_we = 21, e_sn = 21, dx = 9e3, dy = 9e3 /"
  expect after("&share ! none\n/\n{grids}", nest_in(0))
    .starts_with("&share ! none\n max_dom = 2,\n/\n")
}

test "a new grid takes over a spare column" {
  text = changed(with_max_dom(wps(), 2), [("1, 1, 2,", "1, 1, 0,")])
  expect after(text, nest_in(1)) == changed(wps(), [
    ("1, 31, 31", "1, 31, 58"),
    ("1, 26, 31", "1, 26, 43"),
    ("151,", "19,"),
    ("91, 91,", "91, 19,"),
    ("'30s'", "'2m'"),
  ])
}

test "a new grid doesn't keep a spare value where its parent has the default" {
  text = changed(with_max_dom(wps(), 2), [("1, 1, 2,", "1, 1, 0,"), ("'10m', '2m',", "'10m', ,")])
  expect after(text, nest_in(1)).contains("geog_data_res     = '10m', , 1*,\n")
}

test "removing the grid that was just added gives back the same file" {
  text = each(wps(), input(), wps().replace("\n", "\r\n"))
  expect after(after(text, nest_in(each(0..3))), :remove(3)) == text
}

test "removing a grid renumbers the later ones, and what refers to them" {
  five = after(after(input(), nest_in(0)), nest_in(3, 5), may_grow: true)
  four = after(with_settings(five, ["move_id = 2*5, 2"]), :remove(2))
  expect four.contains("= 1, 2, 3, 4,\n parent_id              = 0, 1, 1, 3,\n")
    and four.contains("= 27000, 9000, 9000, 1800,\n dy")
    and four.contains("= 180, 60, 180, 180,\n")
    and four.contains("= 4*8,\n")
    and four.contains("move_id = 2*4, 2,")
    and four.contains("max_dom                = 4,")
  expect after(four, :remove(3)) fails :is_named(3, :move_id)
}

test "spare columns move down with the rest" {
  text = changed(with_max_dom(input(), 2), [("81, 91, 91,", "81, 91,")])
  left = after(text, :remove(1))
  expect left.contains("= 1, 2,\n parent_id              = 0, 1,\n")
    and left.contains("= 101, 151,\n")
}

test "growing isn't suggested if it would make a parent too large" {
  far = Edges { ..same, west: km(1 << 40), east: km((1 << 40) + 900) }
  expect after(wps(), :move(2, far, none)) fails :blocked(:misfit(Fault { nest: 2, .. }), 5)
  expect after(wps(), :move(2, far, none), may_grow: true) fails :blocked(:too_large, 5)
}

test "the largest size that the model can hold is accepted, and no more" {
  text = "&geogrid e_we = 2, e_sn = 2, dx = 1, dy = 1, ref_x = 0.5, ref_y = 0.5 /"
  expect after(text, :move(0, Edges { ..same, north: Fraction(2_147_483_646) }, none))
    == changed(text, [("e_sn = 2", "e_sn = 2147483647")])
  expect after(
    text,
    :move(0, Edges { ..same, north: Fraction(2_147_483_647) }, none),
  ) fails :blocked(:too_large, _)
}

test "the read-back turns down any other grids than the planned ones" {
  planned = config.read(wps()).footprints()
  expect is_as_expected(config.read(input()).footprints(), planned)

  slip = each(
    ("max_dom = 3", "max_dom = 2"),
    ("1, 31, 31", "1, 31, 32"),
    ("81, 91, 91", "81, 91, 94"),
    ("1, 1, 2,", "1, 1, 1,"),
    ("dy = 27000", "dy = 27001"),
  )
  expect not is_as_expected(config.read(changed(wps(), [slip])).footprints(), planned)
}

test "max_dom in a group that the model doesn't read counts for nothing" {
  kept = "&share_old\n max_dom = 1,\n/\n"
  request = Request.move(0, Edges { ..same, west: km(-1080) }, none)
  expect after(kept + wps(), request) == kept + after(wps(), request)

  pasted = "&share\n max_dom = 3,\n/\n"
  expect after(pasted + input(), :remove(2)) == pasted + after(input(), :remove(2))
}

type Few = Int where 1 <= it <= 12

// The model reads each setting from the first group of the right name, and skips all the others.
test "a group that the model skips makes no difference to an edit" (number: Few, is_above: Bool) {
  (text, name) = each((wps(), "share_old"), (input(), "share"), (input(), "bdy_control_old"))
  setting = if text == input() { each("max_dom", "spec_bdy_width") } else { "max_dom" }
  skipped = "&{name} {setting} = {number} /\n"
  (above, below) = if is_above { (skipped, "") } else { ("", skipped) }
  request = each(nest_in(1), :remove(2), :move(2, Edges { ..same, east: km(1350) }, none))
  expect after(above + text + below, request, may_grow: true)
    == above + after(text, request, may_grow: true) + below
}

test "removing a grid doesn't remove a storm" {
  storms = "&tc\n num_storm = 3,\n latc_loc = 15., 20., 25.,\n/\n"
  expect after(input() + storms, :remove(2)) == after(input(), :remove(2)) + storms
}

// These groups' lists count storms, outer loops or instruments, whatever they're called.
test "an edit leaves alone the groups that have nothing for each grid" (values: List<u8>, id: u8) {
  name = each("tc", "TC", "wrfvar{id % 23 + 1}")
  other = "&{name} list{id} = {values.map(value => "{value}, ").join("")}/\n"
  request = each(nest_in(each(0..3)), :remove(2))
  expect after(input() + other, request) == after(input(), request) + other
}

// Returns a namelist.input with five grids, of which the last three have no nests.
fn five_grids() -> Text { after(after(input(), nest_in(0)), nest_in(1, 5)) }

test "the adaptive time step follows its grid when an earlier one is removed" {
  text = with_settings(five_grids(), ["adaptation_domain = 4"])
  expect after(text, :remove(2)).contains("adaptation_domain = 3,")
}

test "after a remove, a setting that names a grid still names the same one" {
  (name, named, removed) = (each("move_id", "adaptation_domain"), each(0..5), each(2..5))
  text = with_settings(five_grids(), ["{name} = {named + 1}"])
  now = apply(text, :remove(removed), Choices {}).settings catch Refusal(_) {
    expect named == removed
    return
  }

  number = now.file.groups[now.grid_group].value(name, 0)?.to_int() else panic("a number")
  expect now.footprints().get(number - 1) == config.read(text).footprints()[named]
}

type Far = Int where -3000 <= it <= 3000

test "--grow keeps a centered grid 1 on its center, and both files in step" (x: Far, y: Far) {
  pinned = with_settings(wps(), ["ref_x = 50.5", "ref_y = 40.5"])
  wanted = Bounds { x: extent(:x, km(x), km(x + 50)), y: extent(:y, km(y), km(y + 50)) }
  request = each(Request.move(2, edges(x, x + 50, y, y + 50), none), :add(each(0..3), 3, wanted))
  grown = config.read(after(pinned, request, may_grow: true)).footprints()
  expect grown[0].bounds.x.low == grown[0].bounds.x.high.times(-1)
  expect grown[0].bounds.y.low == grown[0].bounds.y.high.times(-1)
  expect is_as_expected(grown, config.read(after(input(), request, may_grow: true)).footprints())
}

// Returns each grid's vertical levels, as WRF reads them. Once any grid is refined by method 2,
// each takes the next e_vert of them in turn.
fn levels_in(text: Str) -> List<styles.Columns> {
  found = styles.settings(text)
  in_turn = found["vert_refine_method"].has("2")
  var rest = found["eta_levels"][..], levels = List<styles.Columns>()
  for size in found["e_vert"] {
    levels.push(copy rest.first_items(size?.to_int() else panic("a number")))
    if in_turn { rest = rest[levels[levels.size - 1].size..] }
  }

  levels
}

type Method = Int where 0 <= it <= 2

test "no add or remove gives a grid another's vertical levels" (methods: [Method; 4], seed: Int) {
  var rng = random.new(seed)
  lists: List<(Str, styles.Columns)> = [
    ("vert_refine_method", ([0] + methods[..]).map(method => some("{method}"))),
    ("eta_levels", List.filled_by(40, level => some("0.{99 - level}"))),
  ]
  text = five_grids().replace("eta_levels", "unused") + styles.group(edit rng, "levels", lists, [])
  request = each(nest_in(each(0..2)), :remove(each(2..5)))
  saved = after(text, request) catch Refusal(_) {
    expect methods.has(2)
    return
  }

  var expected = levels_in(text)
  if request is :remove(grid) { _ = expected.remove(grid) } else { expected.push(expected[0]) }
  expect levels_in(saved) == expected
}

test "a switched-off grid's start can fall below 1, and come back" {
  text = with_max_dom(wps(), 2)
  moved = after(text, :move(1, Edges { ..same, west: km(0) }, none))
  expect moved == changed(text, [("1, 31, 31", "1, 51, -29"), ("121,", "61,")])
  expect after(moved, :move(1, Edges { ..same, west: km(-540) }, none)) == text
}

test "a switched-off grid doesn't block an edit or make anything grow, whatever its numbers" {
  slip = each(("151", "150"), ("151", "-1"), ("151", "9001"), ("2*3", "3, 99999999999999999999"))
  text = with_max_dom(wps(), 2)
  request = each(
    Request.move(1, Edges { ..same, west: km(-1350) }, none),
    :move(1, edges(0, 27, 0, 27), none),
  )
  expect after(changed(text, [slip]), request, may_grow: true)
    == changed(after(text, request, may_grow: true), [slip])
}

test "an add keeps the switched-off grids' shorthand, and a remove undoes it" {
  (text, repeat) = each((wps(), "= 1, 3*3,"), (input(), "= 4*2026,"))
  count = each(1, 2)
  added = after(with_max_dom(text, count), nest_in(0))
  expect added.contains(repeat)
  expect after(added, :remove(count)) == with_max_dom(text, count)
}

test "after an add, a setting that names a switched-off grid still names the same one" {
  (name, named, count) = (each("move_id", "adaptation_domain"), each(0..5), each(1..=5))
  text = with_settings(five_grids(), ["{name} = {named + 1}"])
  now = config.read(with_max_dom(after(with_max_dom(text, count), nest_in(0, 7)), 6))
  number = now.file.groups[now.grid_group].value(name, 0)?.to_int() else panic("a number")
  (found, was) = (now.footprints()[number - 1], config.read(text).footprints()[named])
  expect found.bounds == was.bounds and found.lattice == was.lattice
}

test "raising max_dom brings back the same grids, whatever was moved or enlarged" (x: Far, y: Far) {
  count = each(1..5)
  wanted = Bounds { x: extent(:x, km(x), km(x + 50)), y: extent(:y, km(y), km(y + 50)) }
  (request, added) = each(
    (Request.move(count - 1, edges(x, x + 50, y, y + 50), none), 0),
    (:add(count - 1, 3, wanted), 1),
  )
  five = after(after(wps(), nest_in(0)), nest_in(3, 1), may_grow: true)
  saved = after(with_max_dom(five, count), request, may_grow: true)
  now = config.read(with_max_dom(saved, 5 + added)).footprints()[count + added..]
  expect now.map(grid => grid.bounds)
    == config.read(five).footprints()[count..].map(grid => grid.bounds)
}

test "grid 1 is refused as the outermost, even if its only nests are switched off" {
  expect after(with_max_dom(wps(), 1), :remove(0)) fails :blocked(:is_outermost, _)
}

test "switched-off grids don't block an add, even in the longest repeat that can be written" {
  text = """
    &geogrid dx = 9000, dy = 9000, e_we = 101, 2147483647*11, e_sn = 101, 2147483647*11,
     parent_id = 2147483647*1, parent_grid_ratio = 2147483647*1, a = 2147483647*7, 8,
     i_parent_start = 2147483647*6, j_parent_start = 2147483647*6 /
    """
  expect after(text, nest_in(0)).contains("parent_id = 2147483647*1, 1,")
}

test "a new ratio changes the grid's size, and any cell size and time step that the file lists" {
  finer = [("151", "251"), ("81, 91, 91", "81, 91, 151")]
  expect after(wps(), :move(2, same, 5)) == changed(wps(), finer[..] + [("2*3", "3, 5")])
  expect after(input(), :move(2, same, 5))
    == changed(input(), finer[..] + [("9000, 3000", "9000, 1800"), ("1, 3, 3", "1, 3, 5")])
  expect after(input(), :move(2, same, 7)).contains("= 27000, 9000, 1285.714,\n dy")
}

test "the grids inside keep their ratios and their ground, and aren't said to grow" {
  expect after(input(), :move(1, same, 5), may_grow: each(false, true)) fails :blocked(
    :off_lines(2, 1),
    _,
  )

  text = changed(input(), [("151", "154")])
  outcome = apply(text, :move(1, same, 5), Choices { may_grow: each(false, true) })
  expect outcome.grown == []
  expect Text.from_latin1(outcome.bytes) == changed(text, [
    ("101, 121, 154", "101, 201, 256"),
    ("81, 91, 91", "81, 151, 151"),
    ("27000, 9000, 3000", "27000, 5400, 1800"),
    ("1, 31, 31", "1, 31, 51"),
    ("1, 26, 31", "1, 26, 51"),
    ("1, 3, 3", "1, 5, 3"),
  ])
}

test "a cell size that isn't listed isn't gained, and a chosen time step stays" {
  (name, values) = each(
    ("dx", each("27000", "27000, 9000", "27000, , 1*")),
    ("parent_time_step_ratio", each("1, 3, 4", "1, 3")),
  )
  line = input().lines().first_where(each => each.starts_with(" {name} ")) else panic("it has one")
  edited = " {name} = {values},\n"
  expect after(changed(input(), [("{line}\n", edited[..])]), :move(2, same, 5)).contains(edited)
}

test "the ratio that a grid already has is the same as none" {
  text = each(wps(), changed(input(), [("9000, 3000", "9e3, 1"), ("1, 3, 3", "1, 03, +3")]))
  (grid, wanted) = each((1, edges(-400, 700, -300, 500)), (1, same), (2, same))
  expect after(text, :move(grid, wanted, 3)) == after(text, :move(grid, wanted, none))
}

test "grid 1 can't be given a ratio, even its own" {
  expect after(wps(), :move(0, same, each(1, 3))) fails :has_no_parent
}

test "a coarser grid needs more room around its nest, which --grow doesn't make" {
  text = after(wps(), :move(2, edges(-459, 189, -135, 135), none))
  expect after(text, :move(1, same, 1), may_grow: each(false, true)) fails :blocked(
    :misfit(Fault { nest: 2, parent: 1, flaw: :too_close(:west, 3) }),
    5,
  )
  expect after(text, :move(1, Edges { ..same, west: km(-594) }, 1)).contains("101, 43, 73,")
}

test "a ratio that makes a grid too large for the model is refused" {
  expect after(wps(), :move(each(1, 2), same, 0x7fff_fffe)) fails :blocked(:too_large, _)
}

test "a new ratio gives the switched-off grids what it would if they were on" {
  text = after(after(changed(input(), [("151", "154")]), nest_in(2, 5)), nest_in(0))
  (count, request) = (each(2..5), Request.move(1, edges(-400, 700, -300, 500), each(1, 6, 9)))
  expect after(with_max_dom(text, count), request) == with_max_dom(after(text, request), count)
}

test "a switched-off grid blocks a new ratio only if it couldn't keep its ground" {
  text = with_max_dom(wps(), 2)
  slip = each(
    ("1, 31, 31", "1, 31, 32"),
    ("1, 26, 31", "1, 26, 30"),
    ("151", "150"),
    ("91, 91", "91, 92"),
  )
  expect after(changed(text, [slip]), :move(1, same, 5)) fails :strands_switched_off(2, 1)
  expect after(changed(text, [slip, ("1, 1, 2,", "1, 1, 1,")]), :move(1, same, 5))
    .contains("101, 201,")

  // This one ends inside one of grid 2's new cells, so it has its ground but no longer fits.
  outcome = apply(text, :move(1, same, 5), Choices {})
  expect Text.from_latin1(outcome.bytes).contains("101, 201, 251,")
  expect outcome.crowded_out.map(run => run.first) == [2]
}

test "a new ratio reaches billions of switched-off grids, and only the cell sizes that are listed" {
  text = """
    &domains max_dom = 2, dx = 9000, 1000000000*3000, dy = 9000, 5*, 333, 1*,
     e_we = 101, 91, 2000000000*31, e_sn = 101, 91, 2000000000*31,
     parent_id = 0, 1, 2, 1999999999*3, parent_grid_ratio = 1, 2000000001*3,
     i_parent_start = 1, 2000000001*10, j_parent_start = 1, 2000000001*10 /
    """
  outcome = apply(text, :move(1, same, 1), Choices { margin: 3 })
  expect Text.from_latin1(outcome.bytes) == """
    &domains max_dom = 2, dx = 9000, 9000, 3000, 999999998*1000, dy = 9000, 5*, 1000, 1*,
     e_we = 101, 31, 11, 1999999999*11, e_sn = 101, 31, 11, 1999999999*11,
     parent_id = 0, 1, 2, 1999999999*3, parent_grid_ratio = 1, 1, 2000000000*3,
     i_parent_start = 1, 10, 4, 1999999999*4, j_parent_start = 1, 10, 4, 1999999999*4 /
    """
  expect outcome.crowded_out.map(run => run.count) == [1, 1_999_999_999]
}

// Returns the values of a time step after an edit, in a file whose grid 2 can take a ratio of 1
// or 5.
fn steps_after(values: Str, request: Request, overrides: Overrides = Overrides {}) -> Text {
  text = with_settings(changed(input(), [("151", "154")]), ["max_time_step = {values}"])
  saved = Text.from_latin1(apply(text, request, Choices { overrides }).bytes)
  line = saved.cut_text("max_time_step = ").1 else panic("it's still there")
  line.cut_text(",\n").0
}

test "a new ratio keeps a time step's shorthand, and the spelling of one that stays" {
  expect steps_after("4*60", :move(1, same, 5)) == "60, 2*36, 60"
  expect steps_after("3*1", :move(1, same, 5)) == "3*1"
  expect steps_after("+9, +9, 01", :move(1, same, 5)) == "+9, 5, 01"
  expect steps_after("9, 60., '60'", :move(1, same, 5)) == "9, 60., '60'"
}

test "a time step of any length is scaled exactly" {
  expect steps_after("1, 2147483647, 9223372036854775807", :move(1, same, 1))
    == "1, 6442450941, 27670116110564327421"
  expect steps_after("3{"0".repeat(6000)}, 1", nest_in(0)).ends_with(", 1{"0".repeat(6000)}")
}

test "a new grid gets a time step only in a per-grid list that has its parent's" {
  expect steps_after("90, 30, 10", nest_in(1, 4)) == "90, 30, 10, 7"
  expect steps_after("90, 30, 10", nest_in(1), Overrides { leave: ["max_time_step"] })
    == "90, 30, 10"
  expect steps_after("90, 30", nest_in(2)) == "90, 30"
  expect steps_after("90", nest_in(0)) == "90"
  expect steps_after("90", nest_in(0), Overrides { per_grid: ["max_time_step"] }) == "90, 2*, 30"
}

test "time steps outside the grids' group don't go by the cell size" {
  other = "&old max_time_step = 90, 30, 10 /\n"
  expect after(input() + other, :move(2, same, 9)).ends_with(other)
  expect after(input() + other, nest_in(0)).ends_with("&old max_time_step = 90, 30, 10, 90 /\n")
}
