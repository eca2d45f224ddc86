fn columns(settings: Str) -> List<Text?> {
  list = parse("&g {settings} /").groups[0].assignments[0].values
  List.filled_by(list.size(), column => list.get(column))
}

test "values may be repeated, skipped, quoted or spread over lines" {
  expect columns("a = 1, 2*.true., 3.d0") == ["1", ".true.", ".true.", "3.d0"]
  expect columns("a = , 1,, 2* 4,,") == [none, "1", none, none, none, "4"]
  expect columns(`a = 2*'x, /!', "y""" 'it''s'`) == ["'x, /!'", "'x, /!'", `"y"""`, "'it''s'"]
  expect columns("a = 1 ! 9, /\n , T\n F b = 2") == ["1", "T", "F"]
}

const awkward =
  "\u{feff}&One A(2:3)=1,2 b = 'x' /  R&D's caf\u{e9}\r\n! &no\n&two\n c=\n 2*,T,! n\n&END\nbye"

test "groups are found among free text, and are written back unchanged" {
  file = parse(awkward)
  expect file.groups.map(group => group.name) == ["one", "two"]
  expect file.groups[0].assignments.map(each => (each.name, each.first_column))
    == [("a", 1), ("b", 0)]
  expect file.bytes() == awkward.bytes
}

test "a mistake is reported with its line" {
  expect parse("\n&g a = 1\n&h /") fails SyntaxError { line: 2, message: "&g isn't closed by a /" }
  expect parse("&g\n a = 'x\n/") fails SyntaxError { line: 2, message: "a string isn't closed" }
  expect parse("&g\n 5 /") fails SyntaxError { line: 2, message: "expected NAME = VALUE" }
  expect parse(
    each("&g a = 0*1 /", "&g a = 'x'y /", "&g a = = /", "&g a(0) = 1 /")
  ) fails SyntaxError { line: 1, .. }
  expect parse(each("&g a(1:5:2) = 1 /", "&g a = 9999999999*1 /")) fails SyntaxError { line: 1, .. }
}

test "a damaged file is refused, or else written back unchanged" (damage: List<(u8, u8?)>) {
  var bytes = copy awkward.bytes
  for (position, byte) in damage.first_items(4) {
    at = Int(position) % bytes.size
    if byte is some(new) { bytes[at] = new } else { _ = bytes.remove(at) }
  }

  file = parse(bytes) catch _ { return }
  expect file.bytes() == bytes
}
