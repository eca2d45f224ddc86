import ./samples { changed, input, wps }

test "the read-back turns down any other grids than the planned ones" {
  planned = config.read(wps()).footprints()
  expect is_as_expected(config.read(input()).footprints(), planned)

  slip = each(
    ("max_dom = 3", "max_dom = 2"),
    ("1, 31, 31", "1, 31, 32"),
    ("81, 91, 91", "81, 91, 94"),
    ("1, 1, 2,", "1, 1, 1,"),
    ("dy = 27000", "dy = 27001"),
  )
  expect not is_as_expected(config.read(changed(wps(), [slip])).footprints(), planned)
}
