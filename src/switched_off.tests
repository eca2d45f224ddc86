import ./samples { changed, with_max_dom, wps }

fn count_after(from: Str, to: Str) -> Int {
  count(read(config.read(changed(with_max_dom(wps(), 1), [(from, to)]))))
}

fn place(start: Int, points: Int) -> Place {
  Place { start: Integer.from_int(start), points: Integer.from_int(points) }
}

test "the grids past max_dom are switched off" {
  ratio = Integer.from_int(3)
  expect read(config.read(wps())) == []
  expect read(config.read(with_max_dom(wps(), 1))) == [
    Run { first: 1, count: 1, parent: 0, holder: 0, ratio, x: place(31, 121), y: place(26, 91) },
    Run { first: 2, count: 1, parent: 1, holder: 0, ratio, x: place(31, 151), y: place(31, 91) },
  ]
}

test "any whole numbers will do for its starts and sizes" {
  number = each("0", "-7", "+7", "007", "99999999999999999999")
  expect count_after("1, 31, 31", "1, {number}, 31") == 2
  expect count_after("121", number) == 2
}

test "a column is spare if it lacks a whole number, and so are all that follow it" {
  value = each("", "3.0", "3e0", "'3'", "T")
  (from, first, last) = each(
    ("1, 1, 2", 1, 2),
    ("1, 2*3", 1, 3),
    ("1, 31, 31", 1, 31),
    ("1, 26, 31", 1, 31),
    ("101, 121, 151", 101, 151),
    ("81, 91, 91", 81, 91),
  )
  expect count_after(from, "{first}, {value}, {last}") == 0
  expect count_after(from, "{first}, 1, {value}") == 1
}

test "a column is spare unless its parent is an earlier one, and its ratio is positive" {
  expect count_after("1, 1, 2,", "1, 1, {each(-1, 0, 3, 4)},") == 1
  expect count_after("2*3", "3, {each(0, -3)}") == 1
}

test "billions of switched-off grids are read without being expanded" {
  text = """
    &geogrid dx = 1, dy = 1, e_we = 101, 2000000000*11, e_sn = 101, 5*11, 2000000000*21,
     parent_id = 2000000000*1, parent_grid_ratio = 2000000000*1,
     i_parent_start = 2000000000*6, j_parent_start = 2000000000*6 /
    """
  expect read(config.read(text)).map(run => (run.first, run.count)) == [(1, 5), (6, 1_999_999_994)]
}
