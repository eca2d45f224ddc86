import ./samples { changed, input, with_max_dom, with_settings, wps }

fn listed(wps_text: Str, input_text: Str) -> List<Text> {
  differences(config.read(wps_text), config.read(input_text)).map(each => {
    "{each.grid.map(at => at + 1) else 0} {each.name} {each.wps} {each.input}"
  })
}

test "numbers are compared, and not their spellings" {
  respelled = changed(input(), [
    ("dx                     = 27000", "dx = 2.7D4"),
    ("dy                     = 27000", "dy = 27000.0"),
    ("1, 31, 31", "1, 2*+031"),
  ])
  expect listed(wps(), each(input(), respelled)) == []
}

test "nothing counts but the grids that are on, and grid 1's cells" {
  other = changed(input(), [
    ("27000, 9000, 3000", "27000, 1, 2"),
    ("0, 1, 2", "0, 1, 2, 3"),
    ("1, 31, 31", "7, 31, 31, 9"),
    ("1, 26, 31", "7, 26, 31, 9"),
    ("1, 3, 3", "7, 3, 3, 3"),
    ("121, 151", "121, 151, 31"),
    ("91, 91", "91, 91, 31"),
  ])
  expect listed(with_settings(wps(), ["ref_x = 1", "ref_y = 2"]), other) == []
}

test "max_dom comes first, and then each grid's settings in order" {
  other = """
    &domains max_dom = 4, e_sn = 82, 91, 94, 4, e_we = 102, 121, 154, 4, dy = 2.5e3, dx = 27000.5,
     j_parent_start = 1, 26, 33, 1, i_parent_start = 1, 31, -32, 1,
     parent_grid_ratio = 1, 3, 5, 3, parent_id = 0, 1, 1, 1 /
    """
  expect listed(wps(), other) == [
    "0 max_dom 3 4",
    "1 e_we 101 102",
    "1 e_sn 81 82",
    "1 dx 27000 27000.5",
    "1 dy 27000 2500",
    "3 parent_id 2 1",
    "3 parent_grid_ratio 3 5",
    "3 i_parent_start 31 -32",
    "3 j_parent_start 31 33",
    "3 e_we 151 154",
    "3 e_sn 91 94",
  ]
}

test "a grid that only one file has on isn't compared" {
  fewer = changed(with_max_dom(input(), 2), [("151", "154")])
  expect listed(wps(), fewer) == ["0 max_dom 3 2"]
}

test "a nest isn't blamed for its parent's difference" {
  expect listed(wps(), changed(input(), [("1, 31, 31", "1, 30, 31")])) == ["2 i_parent_start 31 30"]
}

test "only the namelist.wps's map_proj can put its cells in degrees" {
  in_degrees = changed(wps(), [("27000", "0.25")])
  projection = each("'lat-lon'", "\"LAT-LON\"", "'Lat-Lon  '")
  expect listed(changed(in_degrees, [("'lambert'", projection)]), input()) == []
  expect listed(in_degrees, with_settings(input(), ["map_proj = 'lat-lon'"]))
    == ["1 dx 0.25 27000", "1 dy 0.25 27000"]
}
