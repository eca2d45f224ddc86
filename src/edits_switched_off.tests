// Edits of files that have grids past max_dom.
import ./config
import ./edits { Far, after, apply, edges, five_grids, km, same }
import ./ground { Bounds }
import ./requests { Choices, Edges, Request, extent }
import ./samples { changed, input, nest_in, with_max_dom, with_settings, wps }

// A move

test "a switched-off grid's start can fall below 1, and come back" {
  text = with_max_dom(wps(), 2)
  moved = after(text, :move(1, Edges { ..same, west: km(0) }, none))
  expect moved == changed(text, [("1, 31, 31", "1, 51, -29"), ("121,", "61,")])
  expect after(moved, :move(1, Edges { ..same, west: km(-540) }, none)) == text
}

test "a switched-off grid doesn't block an edit or make anything grow, whatever its numbers" {
  slip = each(("151", "150"), ("151", "-1"), ("151", "9001"), ("2*3", "3, 99999999999999999999"))
  text = with_max_dom(wps(), 2)
  request = each(
    Request.move(1, Edges { ..same, west: km(-1350) }, none),
    :move(1, edges(0, 27, 0, 27), none),
  )
  expect after(changed(text, [slip]), request, may_grow: true)
    == changed(after(text, request, may_grow: true), [slip])
}

test "raising max_dom brings back the same grids, whatever was moved or enlarged" (x: Far, y: Far) {
  count = each(1..5)
  wanted = Bounds { x: extent(:x, km(x), km(x + 50)), y: extent(:y, km(y), km(y + 50)) }
  (request, added) = each(
    (Request.move(count - 1, edges(x, x + 50, y, y + 50), none), 0),
    (:add(count - 1, 3, wanted), 1),
  )
  five = after(after(wps(), nest_in(0)), nest_in(3, 1), may_grow: true)
  saved = after(with_max_dom(five, count), request, may_grow: true)
  now = config.read(with_max_dom(saved, 5 + added)).footprints()[count + added..]
  expect now.map(grid => grid.bounds)
    == config.read(five).footprints()[count..].map(grid => grid.bounds)
}

// An add or a remove

test "an add keeps the switched-off grids' shorthand, and a remove undoes it" {
  (text, repeat) = each((wps(), "= 1, 3*3,"), (input(), "= 4*2026,"))
  count = each(1, 2)
  added = after(with_max_dom(text, count), nest_in(0))
  expect added.contains(repeat)
  expect after(added, :remove(count)) == with_max_dom(text, count)
}

test "after an add, a setting that names a switched-off grid still names the same one" {
  (name, named, count) = (each("move_id", "adaptation_domain"), each(0..5), each(1..=5))
  text = with_settings(five_grids(), ["{name} = {named + 1}"])
  now = config.read(with_max_dom(after(with_max_dom(text, count), nest_in(0, 7)), 6))
  number = now.file.groups[now.grid_group].value(name, 0)?.to_int() else panic("a number")
  (found, was) = (now.footprints()[number - 1], config.read(text).footprints()[named])
  expect found.bounds == was.bounds and found.lattice == was.lattice
}

test "switched-off grids don't block an add, even in the longest repeat that can be written" {
  text = """
    &geogrid dx = 9000, dy = 9000, e_we = 101, 2147483647*11, e_sn = 101, 2147483647*11,
     parent_id = 2147483647*1, parent_grid_ratio = 2147483647*1, a = 2147483647*7, 8,
     i_parent_start = 2147483647*6, j_parent_start = 2147483647*6 /
    """
  expect after(text, nest_in(0)).contains("parent_id = 2147483647*1, 1,")
}

test "grid 1 is refused as the outermost, even if its only nests are switched off" {
  expect after(with_max_dom(wps(), 1), :remove(0)) fails :blocked(:is_outermost, _)
}

// A new ratio

test "a new ratio gives the switched-off grids what it would if they were on" {
  text = after(after(changed(input(), [("151", "154")]), nest_in(2, 5)), nest_in(0))
  (count, request) = (each(2..5), Request.move(1, edges(-400, 700, -300, 500), each(1, 6, 9)))
  expect after(with_max_dom(text, count), request) == with_max_dom(after(text, request), count)
}

test "a switched-off grid blocks a new ratio only if it couldn't keep its ground" {
  text = with_max_dom(wps(), 2)
  slip = each(
    ("1, 31, 31", "1, 31, 32"),
    ("1, 26, 31", "1, 26, 30"),
    ("151", "150"),
    ("91, 91", "91, 92"),
  )
  expect after(changed(text, [slip]), :move(1, same, 5)) fails :strands_switched_off(2, 1)
  expect after(changed(text, [slip, ("1, 1, 2,", "1, 1, 1,")]), :move(1, same, 5))
    .contains("101, 201,")

  // This one ends inside one of grid 2's new cells, so it has its ground but no longer fits.
  outcome = apply(text, :move(1, same, 5), Choices {})
  expect Text.from_latin1(outcome.bytes).contains("101, 201, 251,")
  expect outcome.crowded_out.map(run => run.first) == [2]
}

test "a new ratio reaches billions of switched-off grids, and only the cell sizes that are listed" {
  text = """
    &domains max_dom = 2, dx = 9000, 1000000000*3000, dy = 9000, 5*, 333, 1*,
     e_we = 101, 91, 2000000000*31, e_sn = 101, 91, 2000000000*31,
     parent_id = 0, 1, 2, 1999999999*3, parent_grid_ratio = 1, 2000000001*3,
     i_parent_start = 1, 2000000001*10, j_parent_start = 1, 2000000001*10 /
    """
  outcome = apply(text, :move(1, same, 1), Choices { margin: 3 })
  expect Text.from_latin1(outcome.bytes) == """
    &domains max_dom = 2, dx = 9000, 9000, 3000, 999999998*1000, dy = 9000, 5*, 1000, 1*,
     e_we = 101, 31, 11, 1999999999*11, e_sn = 101, 31, 11, 1999999999*11,
     parent_id = 0, 1, 2, 1999999999*3, parent_grid_ratio = 1, 1, 2000000000*3,
     i_parent_start = 1, 10, 4, 1999999999*4, j_parent_start = 1, 10, 4, 1999999999*4 /
    """
  expect outcome.crowded_out.map(run => run.count) == [1, 1_999_999_999]
}
