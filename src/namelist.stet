// Reads a Fortran namelist file into a form that can be edited, and written back byte for byte.
import scan { Scanner }
import ./values { Count, Gap, Item, Values, joined_filler, skipped, value_at }

// One `name = values`. `label` is its text up to the equals sign, and `lead` is the rest before the
// first value. `name(3) = …` has a `first_column` of 2.
data Assignment { name: Text, label: Text, lead: Text, first_column: Size, values: Values }

// One `&name … /`. `opening` is all the text from the last group's values to this one's first name.
pub type Group { pub readonly name: Text, opening: Text, assignments: List<Assignment> }

pub type Namelist { pub groups: List<Group>, pub readonly closing: Text }

pub data SyntaxError { line: Int, message: Text }

const blanks = ascii_set(" \t")
const whitespace = ascii_set(" \t\r\n")
const digits = ascii_set("0123456789")
const name_characters = ascii_set_where(c => c is 'a'..='z' | 'A'..='Z' | '0'..='9' | '_' | '%')
const value_ends = ascii_set(" \t\r\n,/!&='\"")
const prose_ends = ascii_set("&$!\n")

fn error(scanner: Scanner, message: Str) -> SyntaxError {
  SyntaxError { line: scanner.error(message).line, message }
}

fn is_at_letter(scanner: Scanner) -> Bool { scanner.peek_byte() is some(c) and c.is_letter() }

// Consumes whitespace and comments, and returns them.
fn read_filler(edit scanner: Scanner) -> Text {
  start = scanner.offset()
  scanner.skip_while(whitespace)
  while scanner.eat("!") {
    _ = scanner.eat_until('\n')
    scanner.skip_while(whitespace)
  }

  scanner.text_since(start)
}

fn read_gap(edit scanner: Scanner) -> Gap {
  before = read_filler(edit scanner)
  if not scanner.eat(",") { return Gap { has_comma: false, after: before } }
  Gap { before, after: read_filler(edit scanner) }
}

fn is_at_group_end(scanner: Scanner) -> Bool {
  scanner.is_at_end() or scanner.peek_byte() == '/' or scanner.peek_byte() == '&'
}

// Consumes `name =` or `name(…) =` if it comes next, and returns the name and the subscript.
fn read_label(edit scanner: Scanner) -> (Text, Text)? {
  if not is_at_letter(scanner) { return none }

  var ahead = copy scanner, subscript = ""
  name = ahead.eat_while(name_characters).lower_ascii()
  ahead.skip_while(blanks)
  if ahead.eat("(") {
    subscript = ahead.eat_until(')')
    if not ahead.eat(")") { return none }
  }

  ahead.skip_while(whitespace)
  if not ahead.eat("=") { return none }
  scanner = ahead
  (name, subscript)
}

fn is_at_label(scanner: Scanner) -> Bool {
  var ahead = copy scanner
  read_label(edit ahead) is not none
}

// Fortran's counts and subscripts are positive 32-bit integers.
fn parse_count(text: Str) -> Count? { Count.of(try i32.of(try text.trim().to_int())) }

// Returns the column at which a subscript such as "3", "2:4" or ":" starts.
fn first_column(subscript: Str) -> Size? {
  (first, last) = subscript.cut(':')
  if last is some(bound) and not bound.is_blank() and parse_count(bound) is none { return none }
  if first.is_blank() { 0 } else { (try parse_count(first)) - 1 }
}

// Consumes a quoted string, or a bare word such as a number. It's none for a skipped column.
fn read_value(edit scanner: Scanner) -> Text? {
  start = scanner.offset()
  if scanner.peek_byte() is some(mark) and mark is '\'' | '"' {
    quote = "{Char(mark)}"
    opening = copy scanner

    // A doubled quote stands for itself, so it reads as one string straight after another.
    while scanner.eat(quote) {
      _ = scanner.eat_until_text(quote)
      if not scanner.eat(quote) { fail error(opening, "a string isn't closed") }
    }
  } else {
    _ = scanner.eat_until_one_of(value_ends)
  }

  if scanner.offset() == start { none } else { scanner.text_since(start) }
}

fn read_item(edit scanner: Scanner) -> Item {
  var item = Item { value: none }, ahead = copy scanner
  count = ahead.eat_while(digits)
  if ahead.eat("*") {
    item.count = parse_count(count) else fail error(scanner, "a repeat has no usable count")
    item.repeat = "{count}*"
    scanner = ahead

    // Split off from its repeat, the value in `2*3*4` would read as a repeat itself.
    ahead.skip_while(digits)
    if ahead.eat("*") { fail error(scanner, "a repeat can't be repeated") }
  }

  item.value = read_value(edit scanner)
  end = scanner.offset()
  item.gap = read_gap(edit scanner)
  if scanner.offset() == end and not is_at_group_end(scanner) {
    fail error(scanner, "expected a comma or a space after a value")
  }

  item
}

fn read_assignment(edit scanner: Scanner) -> Assignment {
  start = scanner.offset()
  (name, subscript) = read_label(edit scanner) else fail error(scanner, "expected NAME = VALUE")
  var assignment = Assignment {
    name,
    label: scanner.text_since(start),
    first_column: first_column(subscript)
      else fail error(scanner, "only subscripts such as (2) and (2:4) are supported"),
    lead: read_filler(edit scanner),
    values: Values {},
  }

  while not is_at_group_end(scanner) and not is_at_label(scanner) {
    assignment.values.items.push(read_item(edit scanner))
  }

  assignment
}

// Skips the rest of a line of free text. Compilers differ on a group that starts inside such a
// line, or with $, so there's no telling whether the model would read its settings.
fn skip_free_text(edit scanner: Scanner) {
  _ = scanner.eat_until_one_of(prose_ends)
  while scanner.eat("&") or scanner.eat("$") {
    var ahead = copy scanner
    name = ahead.eat_while(name_characters)
    _ = read_gap(edit ahead)
    if is_at_letter(scanner) and is_at_label(ahead) {
      fail error(scanner, "a group has to start its line, as in &{name}")
    }

    _ = scanner.eat_until_one_of(prose_ends)
  }

  _ = scanner.eat_until('\n')
}

// Skips free text as far as a line that starts a group, and consumes and returns the group's name.
fn read_group_name(edit scanner: Scanner) -> Text? {
  while not scanner.is_at_end() {
    scanner.skip_while(whitespace)
    if scanner.eat("&") and is_at_letter(scanner) {
      return scanner.eat_while(name_characters).lower_ascii()
    }

    skip_free_text(edit scanner)
  }

  none
}

fn read_group_end(edit scanner: Scanner) -> Bool {
  scanner.eat("/")
    or (scanner.eat("&") and scanner.eat_while(name_characters).lower_ascii() == "end")
}

// The file is read as Latin-1, so that comments in any encoding come back unchanged.
pub fn parse(bytes: [u8]) -> Namelist {
  text = Text.from_latin1(bytes)
  var scanner = scan.new(text), groups = List<Group>(), start: Size = 0
  _ = scanner.eat("\u{ef}\u{bb}\u{bf}")  // UTF-8's byte-order mark
  while read_group_name(edit scanner) is some(name) {
    heading = copy scanner
    _ = read_gap(edit scanner)
    var group = Group { name, opening: scanner.text_since(start), assignments: [] }
    while not is_at_group_end(scanner) { group.assignments.push(read_assignment(edit scanner)) }

    start = scanner.offset()
    if not read_group_end(edit scanner) { fail error(heading, "&{name} isn't closed by a /") }
    groups.push(group)
  }

  Namelist { groups, closing: scanner.text_since(start) }
}

pub fn Namelist.bytes(self) -> List<u8> {
  var text = ""
  for group in @groups {
    text.add(group.opening)
    for each in group.assignments { text.add("{each.label}{each.lead}{each.values.text()}") }
  }

  text.add(@closing)
  text.char_list().map(char => u8(Int(char)))
}

// Returns the names of the group's settings, in lower case.
pub fn Group.names(self) -> List<Text> { Set.of(@assignments.map(each => each.name)).keys() }

// Returns a setting's values as the model sees them, with later assignments laid over earlier ones.
// The list has the first one's comments. A setting that isn't there has an empty list.
pub fn Group.get(self, name: Str) -> Values {
  pieces = @assignments.filter(each => each.name == name)
  first = pieces.first() else return Values {}

  var list = copy first.values
  if first.first_column > 0 { list.items.insert(0, skipped(first.first_column)) }
  for piece in pieces[1..] { list.overlay(piece.first_column, piece.values) }
  list
}

// The value that the model reads for a column, which is that of the last assignment to give one.
spec fn assigned(assignments: [Assignment], name: Str, column: Int) -> Text? {
  last = try assignments.last()
  if last.name == name
      and column >= last.first_column
      and value_at(last.values.items, column - last.first_column) is some(value) {
    return value
  }

  assigned(assignments[..assignments.size - 1], name, column)
}

// Returns one column of a setting, as `get` would, but without copying the list.
pub fn Group.value(self, name: Str, column: Size) -> Text? {
  claim result == assigned(@assignments, name, column)

  for piece in reverse @assignments {
    if piece.name != name or column < piece.first_column { continue }
    if piece.values.get(column - piece.first_column) is some(value) { return value }
  }

  none
}

// Returns a setting's first columns, with the repeats written out.
pub fn Group.columns(self, name: Str, count: Size) -> List<Text?> {
  claim result.size == count
  claim every column in 0..count { result[column] == assigned(@assignments, name, column) }

  var found = List<Text?>.filled(count, none)
  for piece in @assignments {
    if piece.name == name { piece.values.copy_into(edit found, piece.first_column) }
  }

  found
}

// Returns the number of columns up to the last one that has a value.
pub fn Group.size_of(self, name: Str) -> Int {
  var size = 0
  for piece in @assignments {
    if piece.name != name or piece.values.size() == 0 { continue }
    size = max(size, piece.first_column + piece.values.size())
  }

  size
}

fn add_comments(edit parts: List<Text>, filler: Str) {
  if not filler.has('!') { return }
  for line in filler.split('\n') {
    if line.find('!') is some(start) { parts.push(line[start..]) }
  }
}

// Returns the group's text in parts, without the named settings or the blanks between settings. It
// has every comment, even those among the named settings' values.
pub fn Group.text_apart_from(self, names: Set<Text>) -> List<Text> {
  var parts: List<Text> = [@opening.trim_end()]
  for each in @assignments {
    if names.has(each.name) {
      add_comments(edit parts, each.lead)
      for item in each.values.items {
        add_comments(edit parts, item.gap.before)
        add_comments(edit parts, item.gap.after)
      }
    } else {
      parts.push("{each.label}{each.lead}{each.values.text()}".trim_suffix(each.ending()))
      add_comments(edit parts, each.ending())
    }
  }

  parts
}

// The blanks and comments that come last, up to the next name or the end of the group.
fn Assignment.ending(self) -> edit Text {
  if @values.items.is_empty() { @lead } else { @values.items[@values.items.size - 1].gap.after }
}

// Removes an assignment that isn't the group's first, and leaves its comments where they are.
fn Group.remove_assignment(edit self, at: Size) {
  removed = @assignments.remove(at)
  edit ending = @assignments[at - 1].ending()
  ending = joined_filler(ending, removed.lead)
  for item in removed.values.items { ending = joined_filler(ending, item.gap.filler()) }
}

// Adds a setting with no values on a line of its own, and returns the gap that should end it.
fn Group.add_setting(edit self, name: Str) -> Gap {
  edit filler = if edit @assignments.last() is some(last) { last.ending() } else { @opening }
  var ending = Gap {}
  if filler.find_last('\n') is some(at) {
    ending.after = "{if filler[..at].ends_with("\r") { "\r" } else { "" }}{filler[at..]}"
    filler.truncate(at + 1)
  }

  filler.add(" ")
  @assignments.push(Assignment {
    name,
    label: "{name} =",
    lead: " ",
    first_column: 0,
    values: Values {},
  })

  ending
}

// Changes a setting's values, adding the setting if it isn't there. If it was assigned in pieces or
// with a subscript, a change makes it one plain list, since the subscripts might be wrong now.
pub fn Group.change<E>(edit self, name: Str, change: fn(edit Values) fails E) fails E {
  before = @get(name)
  var list = copy before
  change(edit list)
  if list == before { return }

  if not @assignments.any(each => each.name == name) {
    list.items[list.items.size - 1].gap = @add_setting(name)
  }

  at = @assignments.find_where(each => each.name == name) else panic("the setting was just added")
  edit assignment = @assignments[at]
  if assignment.label.has('(') { assignment.label = "{assignment.label.cut('(').0.trim()} =" }
  assignment.first_column = 0
  assignment.values = list

  // This comes last, since a later piece may leave its comments at the end of the new list.
  for other in reverse at + 1..@assignments.size {
    if @assignments[other].name == name { @remove_assignment(other) }
  }
}

pub fn Group.set(edit self, name: Str, column: Size, value: Str) {
  @change(name, (edit list) => list.set(column, value))
}
