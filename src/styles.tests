// Writes namelists in random styles for the model tests, and reads them without the program's help.
import random { Rng }

// A setting's columns, with none where it leaves one to the default.
pub type Columns = List<Text?>

// A string with every mark that means something outside quotes.
pub const awkward = "'a, b = /2*! &c'"

pub fn trimmed(take columns: Columns) -> Columns {
  while columns.last() is some(none) { _ = columns.pop() }
  columns
}

pub fn put(edit columns: Columns, column: Int, value: Text?) {
  columns.grow_to(column + 1, none)
  columns[column] = value
}

pub fn pick(edit rng: Rng, choices: [Str]) -> Text { choices[rng.below(choices.size)] }

fn comment(edit rng: Rng) -> Text { "! note {rng.below(1000)}, x = 2*'/" }

// What can follow a value. With `needs_comma`, the next column is left blank.
fn gap(edit rng: Rng, needs_comma: Bool) -> Text {
  note = comment(edit rng)
  if not needs_comma and rng.chance(0.2) {
    return pick(edit rng, [" ", "\t", "\n  ", " {note}\n "])
  }

  if rng.chance(0.6) { return ", " }
  pick(edit rng, [
    ",",
    " ,  ",
    ",\n    ",
    ", {note}\n  ",
    "\n  , ",
    " {note}\n  , ",
    ",\n\n{note}\n ",
  ])
}

fn assignment(edit rng: Rng, label: Str, columns: [Text?]) -> Text {
  var text = " {label}{pick(edit rng, ["=", " = ", "  =\n   ", " = {comment(edit rng)}\n "])}"
  var at = 0
  while at < columns.size {
    var count = 1
    while columns.get(at + count) == some(columns[at]) and rng.chance(0.7) { count += 1 }

    is_blank = columns[at] is none and count == 1 and text.trim_end().ends_with(",")
    if not is_blank and (count > 1 or columns[at] is none or rng.chance(0.1)) {
      text.add("{count}*")
    }

    text.add(columns[at] else "")
    at += count
    text.add(gap(edit rng, is_blank))
  }

  text + pick(edit rng, ["\n", "\n", " ", "\n\n", "\n {comment(edit rng)}\n"])
}

// Returns one assignment, or several that add up to the columns in any order.
fn pieces(edit rng: Rng, name: Str, columns: [Text?]) -> List<Text> {
  label = if rng.chance(0.2) { name.upper_ascii() } else { Text(name) }
  if columns.size < 2 or rng.chance(0.6) { return [assignment(edit rng, label, columns)] }

  cut = rng.between(1, columns.size - 1)
  first = pick(edit rng, ["", "(1:{cut})", "(:)"])
  second = pick(edit rng, ["({cut + 1})", "({cut + 1}:{columns.size})", "({cut + 1}:)"])
  [
    assignment(edit rng, label + first, columns[..cut]),
    assignment(edit rng, label + second, columns[cut..]),
  ]
}

// `lines` are written as they are, each on a line of its own, among the lists.
pub fn group(edit rng: Rng, name: Str, lists: [(Str, Columns)], lines: [Str]) -> Text {
  var parts = lines.map(line => "\n{line}\n"), text = "&{name} {comment(edit rng)}\n"
  for (list, columns) in lists {
    // A later assignment overrides an earlier one.
    if columns.first() is some(some(_)) and rng.chance(0.1) { text.add(" {list} = 99,\n") }
    parts.append(pieces(edit rng, list, columns))
  }

  rng.shuffle(edit parts)
  "{text}{parts.join("")}\n{pick(edit rng, ["/", " /", "&end"])}\n"
}

// Returns each line's code and its comment.
fn split_lines(text: Str) -> List<(Text, Text?)> {
  text.replace(awkward, "'awkward'").lines().map(line => {
    (code, note) = line.cut('!')
    (Text(code), note.map(words => Text(words)))
  })
}

pub fn comments(text: Str) -> List<Text> { split_lines(text).filter_map(line => line.1) }

// Returns every setting's columns, as Fortran would assign them. No two groups here share a name.
pub fn settings(text: Str) -> Map<Text, Columns> {
  code = split_lines(text).map(line => line.0).join(" ").replace(",", " , ").replace("=", " = ")
  words = code.words().list()
  var found = Map<Text, Columns>(), name = "", column = 0, follows_comma = false
  for at, word in words {
    if word == "/" or word.starts_with("&") {
      name = ""
    } else if words.get(at + 1) == "=" {
      (label, subscript) = word.cut('(')
      name = label.lower_ascii()
      column = ((subscript else "").trim_suffix(")").cut(':').0.to_int() else 1) - 1
    } else if word == "," or word == "=" {
      if word == "," and follows_comma { column += 1 }
    } else if not name.is_empty() {
      (first, second) = word.cut('*')
      value = (second else first).replace("'awkward'", awkward)
      for _ in 0..(if second is none { 1 } else { first.to_int() else panic("a count") }) {
        if not value.is_empty() { put(edit found.get_or_insert(name, []), column, value) }
        column += 1
      }
    }

    follows_comma = word == "," or word == "="
  }

  found
}

test "the model reads what it wrote" (seed: Int, values: List<Bool?>) {
  var rng = random.new(seed)
  columns: Columns =
    values.map(value => value.map(is_odd => Text(if is_odd { awkward } else { "2" })))
  text = group(edit rng, "g", [("a", columns)], [" b = 1"])
  expect (settings(text).get("a") else []) == trimmed(columns)
}
