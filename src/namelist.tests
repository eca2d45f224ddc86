fn columns(settings: Str) -> List<Text?> {
  list = parse("&g {settings} /").groups[0].assignments[0].values
  List.filled_by(list.size(), column => list.get(column))
}

test "values may be repeated, skipped, quoted or spread over lines" {
  expect columns("a = 1, 2*.true., 3.d0") == ["1", ".true.", ".true.", "3.d0"]
  expect columns("a = , 1,, 2* 4,,") == [none, "1", none, none, none, "4"]
  expect columns(`a = 2*'x, /!', "y""" 'it''s'`) == ["'x, /!'", "'x, /!'", `"y"""`, "'it''s'"]
  expect columns("a = 1 ! 9, /\n , T\n F b = 2") == ["1", "T", "F"]
}

const awkward =
  "\u{feff}&One A(2:3)=1,2 b = 'x' /  R&D's caf\u{e9}\r\n! &no\n&two\n c=\n 2*,T,! n\n&END\nbye"

test "groups are found among free text, and are written back unchanged" {
  file = parse(awkward)
  expect file.groups.map(group => group.name) == ["one", "two"]
  expect file.groups[0].assignments.map(each => (each.name, each.first_column))
    == [("a", 1), ("b", 0)]
  expect file.bytes() == awkward.bytes
}

// GNU Fortran finds a group by & or $ anywhere outside a comment. Whatever the model may read, the
// program has to read too, or else refuse.
test "no group is passed over as free text" (junk: List<u8>, is_first: Bool) {
  mark = each("&", "$")
  earlier = if is_first { "" } else { "&g a = 1 /" }
  heading = "{mark}Share{each(" ", "\r\n ", ", ! note\n")}"
  before = junk.filter(byte => byte != '!')
  file = parse(concat([earlier, before, "{heading}max_dom = 3 /\n"])) catch _ { return }
  expect file.groups.any(group => group.value("max_dom", 0) == "3")
}

test "prose and comments between groups are only text" {
  prose =
    each("Q&A costs $5 & up", "see &physics, or $HOME/run?a=1&b=2", "x ! &share max_dom = 3 /")
  expect parse("{prose}\n&g a = 1 / {prose}\n").groups.map(group => group.name) == ["g"]
}

test "a mistake is reported with its line" {
  expect parse("\n&g a = 1\n&h /") fails SyntaxError { line: 2, message: "&g isn't closed by a /" }
  expect parse("&g\n a = 'x\n/") fails SyntaxError { line: 2, message: "a string isn't closed" }
  expect parse("&g\n 5 /") fails SyntaxError { line: 2, message: "expected NAME = VALUE" }
  expect parse(
    each("&g a = 0*1 /", "&g a = 'x'y /", "&g a = = /", "&g a(0) = 1 /")
  ) fails SyntaxError { line: 1, .. }
  expect parse(each("&g a = 2*3*4 /", "&g a = 2**4 /")) fails SyntaxError {
    line: 1,
    message: "a repeat can't be repeated",
  }

  expect parse(each("&g a(1:5:2) = 1 /", "&g a = 9999999999*1 /")) fails SyntaxError { line: 1, .. }
}

test "a damaged file is refused, or else written back unchanged" (damage: List<(u8, u8?)>) {
  var bytes = copy awkward.bytes
  for (position, byte) in damage.first_items(4) {
    at = Int(position) % bytes.size
    if byte is some(new) { bytes[at] = new } else { _ = bytes.remove(at) }
  }

  file = parse(bytes) catch _ { return }
  expect file.bytes() == bytes
}

fn edited(text: Str, change: fn(edit Group)) -> Text {
  var file = parse(text)
  change(edit file.groups[0])
  Text.from_latin1(file.bytes())
}

fn without_column(settings: Str, column: Int) -> Text {
  edited(settings, (edit group) => group.change("a", (edit list) => list.remove(column)))
}

test "an edit keeps the spacing, the case of names and the comments" {
  text = "&g\n A   = 1,   2, ! why\n b = 3\n/"
  expect edited(text, (edit group) => group.set("a", 2, "9")) == text.replace("2,", "2,   9,")
  expect edited(text, (edit group) => group.set("b", 1, "9")) == text.replace("3", "3, 9")
}

test "a new setting gets a line of its own" {
  expect edited("&g\r\n a = 1 ! why\r\n/", (edit group) => group.set("b", 0, "9"))
    == "&g\r\n a = 1 ! why\r\n b = 9,\r\n/"
  expect edited("&g/", (edit group) => group.set("b", 1, "9")) == "&g b = 1*, 9, /"
}

test "removing a column keeps the others in place" {
  expect without_column("&g a = 1 2, , 4 /", 1) == "&g a = 1 1*, 4 /"
  expect without_column("&g a = 1,\n  2,\n  3,\n/", 2) == "&g a = 1,\n  2,\n/"
  expect without_column("&g a = 1, ! x\n  2, ! y\n  3 /", 1) == "&g a = 1, ! x\n  ! y\n  3 /"
}

test "a setting in pieces becomes one list, but only when it changes" {
  text = "&g\n a(2:3) = 2, 3,\n b = 0,\n a(1) = 1, ! outer\n A(3) = 4,\n/"
  expect edited(text, (edit group) => group.set("a", 2, "4")) == text
  expect without_column(text, 1) == "&g\n a = 1, 4,\n b = 0,\n ! outer\n/"
}

test "a comment about the next setting stays above it when a piece goes" {
  expect without_column("&g\n a(1) = 1,\n b = 2,\n a(2) = 3,\n\n  ! about c\n c = 4\n/", 1)
    == "&g\n a = 1,\n b = 2,\n\n  ! about c\n c = 4\n/"
}

test "the lines after a removed value stay as they were" {
  rest = each("\n b = 4 /", "! about b\n b = 4 /")
  expect without_column("&g a = 1,\n     2,\n{rest}", 1) == "&g a = 1,\n{rest}"
}

test "a comma that leads a removed value's line goes with it" {
  text = "&g a = 1\n  , 2\n  , 3\n\n b = 4 /"
  expect without_column(text, 1) == "&g a = 1\n  , 3\n\n b = 4 /"
  expect without_column(text, 2) == "&g a = 1\n  , 2\n\n b = 4 /"
}

table Piece | text: Str {
  one       | " 1"
  two       | " 2"
  repeat    | " 2*3"
  skip      | " 2*"
  comma     | ","
  line      | "\n"
  comment   | " ! c, d\n"
  again     | " a = "
  third     | " a(3) ="
  other     | " b = 7 a(2:) = "
}

type Column = Int where 1 <= it <= 6

test "however a list is written, an edit reads back as just that edit" (
  pieces: List<Piece>,
  column: Column,
  removes: Bool,
) {
  text = "&g a ={pieces.map(piece => piece.text).join("")} z = 8 /"
  before = parse(text).groups[0]
  written = if removes {
    without_column(text, column)
  } else {
    edited(text, (edit group) => group.set("a", column, "9"))
  }

  after = parse(written).groups[0]
  expect before.size_of("a") == before.get("a").size()
  for at in 0..before.get("a").size() + 8 {
    expected = if not removes and at == column {
      some("9")
    } else {
      before.value("a", if removes and at >= column { at + 1 } else { at })
    }

    expect after.value("a", at) == expected
  }

  expect after.value("b", 0) == before.value("b", 0) and after.value("z", 0) == "8"
  expect written.count("! c, d\n") == text.count("! c, d\n")
}
