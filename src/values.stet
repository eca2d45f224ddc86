// The values of one setting, such as `1, 3*0, ! note`, with the spelling and spacing they came in.
//
// A list is addressed by column, counted from 0. A column may be skipped, as in `1, , 3` or `2*`,
// which leaves it to the model's default. Repeats are never expanded, since they can be huge.

// What follows a value: blanks, line breaks and comments, with at most one comma among them.
pub data Gap { before: Text = "", has_comma: Bool = true, after: Text = " " }

pub type Count = Int where it >= 1

// One value, standing for `count` columns. `repeat` is how the count was written, as in "3*".
pub data Item { count: Count = 1, repeat: Text = "", value: Text?, gap: Gap = Gap {} }

pub data Values { items: List<Item> = [] }

fn Gap.text(self) -> Text { "{@before}{if @has_comma { "," } else { "" }}{@after}" }

pub fn Gap.filler(self) -> Text { "{@before}{@after}" }

fn Gap.is_plain(self) -> Bool { not @text().has('\n') and not @text().has('!') }

fn run_of(count: Count, take value: Text?, take gap: Gap) -> Item {
  repeat = if count == 1 and value is not none { "" } else { "{count}*" }
  Item { count, repeat, value, gap }
}

pub fn skipped(count: Count) -> Item { run_of(count, none, Gap {}) }

pub fn Values.text(self) -> Text {
  var text = "", follows_comma = true
  for item in @items {
    // A skipped column can only be left blank between two commas.
    is_blank = item.value is none and item.repeat.is_empty()
    if is_blank and not (follows_comma and item.gap.has_comma) { text.add("1*") }
    text.add("{item.repeat}{item.value else ""}{item.gap.text()}")
    follows_comma = item.gap.has_comma
  }

  text
}

// Returns the number of columns up to the last one that has a value.
pub fn Values.size(self) -> Int {
  last = @items.find_last_where(item => item.value is not none) else return 0
  @items[..last + 1].sum(item => item.count)
}

// Returns the index of the item that holds a column, and how many of its columns come before it.
fn Values.locate(self, column: Int) -> (Size, Int)? {
  var left = column
  for at, item in @items {
    if left < item.count { return (at, left) }
    left -= item.count
  }

  none
}

pub fn Values.get(self, column: Int) -> Text? {
  (at, _) = try @locate(column)
  @items[at].value
}

// Compares two lists as they're written, apart from their spacing and comments.
pub fn Values.has_same_values(self, other: Values) -> Bool {
  @items.map(item => (item.count, item.value)) == other.items.map(item => (item.count, item.value))
}

// Returns what this list puts between two values on a line.
fn Values.separator(self) -> Gap {
  inner = @items.first_items(max(@items.size - 1, 0))
  inner.last_where(item => item.gap.is_plain() and item.value is not none)?.gap else Gap {}
}

// Adds columns at the end, before the comment or the line break that ends the list.
fn Values.append(edit self, count: Count, take value: Text?) {
  var gap = @separator()
  if edit @items.last() is some(last) {
    if last.value == value and not last.repeat.is_empty() {
      last = run_of(last.count + count, value, last.gap)
      return
    }

    swap(edit last.gap, edit gap)
  }

  @items.push(run_of(count, value, gap))
}

// Splits a repeat so that an item starts at `column`, and returns that item's index. Past the end
// of the list, it returns the number of items.
fn Values.split_at(edit self, column: Int) -> Size {
  (at, offset) = @locate(column) else return @items.size
  if offset == 0 { return at }

  item = copy @items[at]
  @items.insert(at, run_of(offset, item.value, @separator()))
  @items[at + 1] = run_of(item.count - offset, item.value, item.gap)
  at + 1
}

// Gives a value to `count` columns, starting at `column`.
fn Values.fill(edit self, column: Int, count: Count, value: Text?) {
  require column >= 0

  width = @items.sum(item => item.count)
  if column >= width {
    if column > width { @append(column - width, none) }
    @append(count, value)
    return
  }

  overhang = column + count - width
  start = @split_at(column)
  for edit item in @items[start..@split_at(column + count)] {
    item = run_of(item.count, value, item.gap)
  }

  if overhang > 0 { @append(overhang, value) }
}

pub fn Values.set(edit self, column: Int, value: Str) {
  if @get(column) != value { @fill(column, 1, value) }
}

// Leaves a column to the model's default.
pub fn Values.clear(edit self, column: Int) {
  if @get(column) is not none { @fill(column, 1, none) }
}

// Replaces each value for which `replacement` returns one. Repeats stay as they are.
pub fn Values.replace_each(edit self, replacement: fn(Str) -> Text?) {
  for edit item in @items {
    if item.value is some(value) and replacement(value) is some(new) { item.value = new }
  }
}

// Copies in the values that `other` gives, with its first column at `column`.
pub fn Values.overlay(edit self, column: Int, other: Values) {
  var at = column
  for item in other.items {
    if item.value is some(value) { @fill(at, item.count, value) }
    at += item.count
  }
}

// Removes a column, so that the later ones move down. Comments are kept.
pub fn Values.remove(edit self, column: Int) {
  require column >= 1

  (at, _) = @locate(column) else return
  item = copy @items[at]
  if item.count > 1 {
    @items[at] = run_of(item.count - 1, item.value, item.gap)
    return
  }

  _ = @items.remove(at)
  if at == @items.size or not item.gap.is_plain() { @items[at - 1].gap.absorb(item.gap) }
}

// Joins the blanks and comments on the two sides of something that's removed. If that had a line to
// itself, the line goes, and the lines after it stay as they were.
pub fn joined_filler(first: Str, second: Str) -> Text {
  (rest_of_line, some(later_lines)) = second.cut('\n') else return first
  (earlier_lines, some(_)) = first.cut_last('\n') else return second
  if rest_of_line.is_blank() {
    "{earlier_lines}\n{later_lines}"
  } else {
    "{first}{second.trim_start()}"
  }
}

// Takes over from the gap of a removed value, which ended a line or the list.
fn Gap.absorb(edit self, removed: Gap) {
  if @is_plain() {
    self = removed
  } else if @after.has('\n') or removed.text().has('!') {
    @after = joined_filler(@after, removed.filler())
  }
}
