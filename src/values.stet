// The values of one setting, such as `1, 3*0, ! note`, with the spelling and spacing they came in.
//
// A list is addressed by column, counted from 0. A column may be skipped, as in `1, , 3` or `2*`,
// which leaves it to the model's default. Repeats are never expanded, since they can be huge.
part values_proofs

// What follows a value: blanks, line breaks and comments, with at most one comma among them.
pub data Gap { before: Text = "", has_comma: Bool = true, after: Text = " " }

pub type Column = Int where it >= 0
pub type Count = Int where it >= 1

// One value, standing for `count` columns. `repeat` is how the count was written, as in "3*".
pub data Item { count: Count = 1, repeat: Text = "", value: Text?, gap: Gap = Gap {} }

pub data Values { items: List<Item> = [] }

spec fn width(items: [Item]) -> Int {
  claim result >= items.size

  items.sum(item => item.count)
}

// The value that a column would have if the repeats were written out.
pub spec fn value_at(items: [Item], column: Int) -> Text? {
  claim if column >= width(items) { result is none }

  first = try items.first()
  if column < first.count { first.value } else { value_at(items[1..], column - first.count) }
}

pub spec fn is_filled_at(
  after: [Item],
  before: [Item],
  start: Int,
  count: Int,
  value: Text?,
  column: Int,
) -> Bool {
  value_at(after, column)
    == if start <= column < start + count { value } else { value_at(before, column) }
}

// The `count` columns from `start` have this value, and every other has the one that it had.
pub spec fn is_filled(after: [Item], before: [Item], start: Int, count: Int, value: Text?) -> Bool {
  every column: Column { is_filled_at(after, before, start, count, value, column) }
}

// The column has the value that it had, or the next one's if it's at or past the removed one.
pub spec fn is_shifted_at(after: [Item], before: [Item], removed: Int, column: Int) -> Bool {
  value_at(after, column) == value_at(before, if column < removed { column } else { column + 1 })
}

// `start` has the new value, and each later column as far as `end` has the one before's. Every
// other has the one that it had.
pub spec fn is_inserted_at(
  after: [Item],
  before: [Item],
  start: Int,
  end: Int,
  value: Text?,
  column: Int,
) -> Bool {
  source = if start < column <= end { column - 1 } else { column }
  value_at(after, column) == if column == start { value } else { value_at(before, source) }
}

fn Gap.text(self) -> Text { "{@before}{if @has_comma { "," } else { "" }}{@after}" }

pub fn Gap.filler(self) -> Text { "{@before}{@after}" }

fn Gap.is_plain(self) -> Bool { not @text().has('\n') and not @text().has('!') }

fn run_of(count: Count, take value: Text?, take gap: Gap) -> Item {
  repeat = if count == 1 and value is not none { "" } else { "{count}*" }
  Item { count, repeat, value, gap }
}

pub fn skipped(count: Count) -> Item { run_of(count, none, Gap {}) }

pub fn Values.text(self) -> Text {
  var text = "", follows_comma = true
  for item in @items {
    // A skipped column can only be left blank between two commas.
    is_blank = item.value is none and item.repeat.is_empty()
    if is_blank and not (follows_comma and item.gap.has_comma) { text.add("1*") }
    text.add("{item.repeat}{item.value else ""}{item.gap.text()}")
    follows_comma = item.gap.has_comma
  }

  text
}

// Returns the number of columns up to the last one that has a value.
pub fn Values.size(self) -> Int {
  last = @items.find_last_where(item => item.value is not none) else return 0
  @items[..last + 1].sum(item => item.count)
}

// Returns the index of the item that holds a column, and how many of its columns come before it.
fn Values.locate(self, column: Int) -> (Size, Int)? {
  proved require column >= 0
  claim match result {
    some((at, offset)) =>
      at < @items.size and 0 <= offset < @items[at].count and width(@items[..at]) + offset == column
    none => column >= width(@items)
  }

  var left = column
  for at, item in @items {
    if left < item.count { return (at, left) }
    left -= item.count
  }

  none
}

pub fn Values.get(self, column: Int) -> Text? {
  proved require column >= 0
  claim result == value_at(@items, column)

  (at, _) = try @locate(column)
  proof columns_around(@items, at, column)
  @items[at].value
}

// Copies each value to its column of `columns`, with the list's first at `start`, as far as they
// go.
pub fn Values.copy_into(self, edit columns: List<Text?>, start: Size) {
  spec before = old columns
  claim columns.size == before.size and every column in 0..columns.size {
    columns[column]
      == if column < start {
        before[column]
      } else {
        value_at(@items, column - start) else before[column]
      }
  }

  var next = start
  for at, item in @items {
    invariant next == start + width(@items[..at])
      or columns.size <= next <= start + width(@items[..at])

    if next >= columns.size { break }

    end = next + min(item.count, columns.size - next)
    prove every column in next..end { value_at(@items, column - start) == item.value } by {
      columns_around(@items, at, column - start)
    }

    if item.value is not none {
      for column in next..end { columns[column] = item.value }
    }

    next = end
  }
}

// Compares two lists as they're written, apart from their spacing and comments.
pub fn Values.has_same_values(self, other: Values) -> Bool {
  @items.map(item => (item.count, item.value)) == other.items.map(item => (item.count, item.value))
}

// Returns what this list puts between two values on a line.
fn Values.separator(self) -> Gap {
  inner = @items.first_items(max(@items.size - 1, 0))
  inner.last_where(item => item.gap.is_plain() and item.value is not none)?.gap else Gap {}
}

// Adds columns at the end, before the comment or the line break that ends the list.
fn Values.append(edit self, count: Count, take value: Text?) {
  claim width(@items) == width(old @items) + count
  claim is_filled(@items, old @items, width(old @items), count, value)

  spec before = @items
  var gap = @separator()
  if edit @items.last() is some(last) {
    if last.value == value and not last.repeat.is_empty() {
      last = run_of(last.count + count, value, last.gap)
      prove every other: Column {
        is_filled_at(@items, before, width(before), count, before[before.size - 1].value, other)
      } by {
        columns_around(@items, before.size - 1, other)
        columns_around(before, before.size - 1, other)
      }

      return
    }

    swap(edit last.gap, edit gap)
  }

  spec added = value
  @items.push(run_of(count, value, gap))
  prove every other: Column {
    is_filled_at(@items, before, width(before), count, added, other)
  } by {
    columns_around(@items, before.size, other)
  }
}

// Splits a repeat so that an item starts at `column`, and returns that item's index. Past the end
// of the list, it returns the number of items.
fn Values.split_at(edit self, column: Int) -> Size {
  proved require column >= 0
  claim width(@items) == width(old @items)
  claim every other: Column { value_at(@items, other) == value_at(old @items, other) }
  claim result <= @items.size and width(@items[..result]) == min(column, width(@items))

  // Earlier splits stay where they are.
  claim every at in 0..=(old @items).size {
    if width((old @items)[..at]) <= column { at <= result and @items[..at] == (old @items)[..at] }
  }

  spec before = @items
  (at, offset) = @locate(column) else return @items.size
  prove every later in at + 1..=before.size { width(before[..later]) > column }

  if offset == 0 { return at }

  item = copy @items[at]
  @items.insert(at, run_of(offset, item.value, @separator()))
  @items[at + 1] = run_of(item.count - offset, item.value, item.gap)
  prove every other: Column { value_at(@items, other) == value_at(before, other) } by {
    columns_around(before, at, other)
    columns_around(@items, at, other)
  }

  at + 1
}

// Returns the list without the columns before this one.
pub fn Values.starting_at(take self, column: Column) -> Values {
  at = @split_at(column)
  Values { items: @items.split_off(at) }
}

// `count` columns in a row, in which each of several lists has one value.
pub data Stretch { count: Count, values: List<Text?> }

// Lines the lists up by column, as far as the longest goes.
pub fn side_by_side(lists: [Values]) -> List<Stretch> {
  var stretches = List<Stretch>(), stacks = lists.map(list => list.items.reversed())
  while stacks.filter_map(stack => stack.last()?.count).min() is some(count) {
    stretches.push(Stretch { count, values: stacks.map(stack => stack.last()?.value) })
    for edit stack in stacks {
      if stack.pop() is some(item) and item.count > count {
        stack.push(Item { ..item, count: item.count - count })
      }
    }
  }

  stretches
}

// Gives a value to `count` columns, starting at `column`.
pub fn Values.fill(edit self, column: Int, count: Count, value: Text?) {
  require column >= 0
  claim is_filled(@items, old @items, column, count, value)
  claim width(@items) == max(width(old @items), column + count)

  total = @items.sum(item => item.count)
  if column >= total {
    if column > total { @append(column - total, none) }
    @append(count, value)
    return
  }

  overhang = column + count - total
  start = @split_at(column)
  end = @split_at(column + count)
  spec split = @items
  for at in start..end {
    invariant @items.size == split.size and every other in 0..split.size {
      @items[other].count == split[other].count
        and @items[other].value == if start <= other < at { value } else { split[other].value }
    }

    @items[at] = run_of(@items[at].count, value, @items[at].gap)
  }

  prove width(@items) == total
  prove every other: Column {
    is_filled_at(@items, split, column, min(count, total - column), value, other)
  } by {
    overwritten(@items, split, start, end, value, other)
  }

  if overhang > 0 { @append(overhang, value) }
}

pub fn Values.set(edit self, column: Int, value: Str) {
  require column >= 0
  claim is_filled(@items, old @items, column, 1, value)

  if @get(column) != value { @fill(column, 1, value) }
}

// Replaces each value for which `replacement` returns one. Repeats stay as they are.
pub fn Values.replace_each(edit self, replacement: fn(Str) -> Text?) {
  for edit item in @items {
    if item.value is some(value) and replacement(value) is some(new) { item.value = new }
  }
}

// Copies in the values that `other` gives, with its first column at `column`.
pub fn Values.overlay(edit self, column: Int, other: Values) {
  var at = column
  for item in other.items {
    if item.value is some(value) { @fill(at, item.count, value) }
    at += item.count
  }
}

// The columns from `start` up to `end`, which isn't one of them.
pub data ColumnRange { start: Column, end: Column }

// Replaces each value within the ranges for which `replacement` returns one, given the index of its
// range. A column without a value gains none, and a repeat is split only at a range's ends. The
// ranges have to be in order, and not overlap.
pub fn Values.replace_within(
  edit self,
  ranges: [ColumnRange],
  replacement: fn(Size, Str) -> Text?,
) {
  var start = 0
  for item in copy @items {
    end = start + item.count
    first = ranges.partition_point(range => range.end <= start)
    for at in first..ranges.partition_point(range => range.start < end) {
      if item.value is some(value) and replacement(at, value) is some(new) {
        (from, to) = (max(start, ranges[at].start), min(end, ranges[at].end))
        @fill(from, to - from, new)
      }
    }

    start = end
  }
}

// Removes a column, so that the later ones move down. Comments are kept.
pub fn Values.remove(edit self, column: Int) {
  require column >= 1
  claim every other: Column { is_shifted_at(@items, old @items, column, other) }

  spec before = @items
  (at, _) = @locate(column) else return
  item = copy @items[at]
  if item.count > 1 {
    @items[at] = run_of(item.count - 1, item.value, item.gap)
    prove every other: Column { is_shifted_at(@items, before, column, other) } by {
      columns_around(@items, at, other)
      columns_around(before, at, if other < column { other } else { other + 1 })
    }

    return
  }

  _ = @items.remove(at)
  spec closed = @items
  prove every other: Column { is_shifted_at(closed, before, column, other) } by {
    joined_columns(before[..at], before[at + 1..], other)
    columns_around(before, at, if other < column { other } else { other + 1 })
  }

  if at == @items.size or not item.gap.is_plain() { @items[at - 1].gap.absorb(item.gap) }
}

// Returns the first column from `start` on that doesn't have this value, if there is one.
fn Values.find_other(self, start: Column, value: Text?) -> Column? {
  claim if result is some(found) { found >= start }
  claim every column: Column {
    if start <= column and (result is not some(found) or column < found) {
      value_at(@items, column) == value
    }
  }

  var next: Column = 0
  for at, item in @items {
    prove every column in next..next + item.count { value_at(@items, column) == item.value } by {
      columns_around(@items, at, column)
    }

    if next + item.count > start and item.value != value { return max(next, start) }
    next += item.count
  }

  if value is none { none } else { max(next, start) }
}

// Adds a column, so that the later ones move up. Removing it would give back the old values.
fn Values.insert(edit self, column: Column, value: Text?) {
  spec before = old @items
  claim value_at(@items, column) == value
  claim every other: Column { is_shifted_at(before, @items, column, other) }

  later = @items.split_off(@split_at(column))
  spec earlier = @items
  spec moved = later
  @fill(column, 1, value)
  @items.append(later)
  prove every other: Column { is_shifted_at(before, @items, column, other) } by {
    joined_columns(earlier, moved, other)
  }
}

// Gives a column a value, or none. What it had, and the values after it, move up as far as the
// column `spare`, whose own value is lost.
pub fn Values.insert_over(edit self, column: Column, spare: Column, value: Text?) {
  spec before = old @items
  require column <= spare
  claim every other: Column { is_inserted_at(@items, before, column, spare, value, other) }

  // Columns that already have the value stay as they're written.
  first = @find_other(column, value) else return
  if first < spare {
    @insert(first, value)
    @remove(spare + 1)
  } else if first == spare {
    @fill(spare, 1, value)
  }

  // The new column can't join a repeat whose count is already the largest that Fortran reads.
  if @items.any(item => i32.of(item.count) is none) { _ = @split_at(first) }
}

// Joins the blanks and comments on the two sides of something that's removed. If that had a line to
// itself, the line goes, and the lines after it stay as they were.
pub fn joined_filler(first: Str, second: Str) -> Text {
  (rest_of_line, some(later_lines)) = second.cut('\n') else return first
  (earlier_lines, some(_)) = first.cut_last('\n') else return second
  if rest_of_line.is_blank() {
    "{earlier_lines}\n{later_lines}"
  } else {
    "{first}{second.trim_start()}"
  }
}

// Takes over from the gap of a removed value, which ended a line or the list.
fn Gap.absorb(edit self, removed: Gap) {
  if @is_plain() {
    self = removed
  } else if @after.has('\n') {
    @after = joined_filler(@after, removed.filler())
  } else if removed.has_comma {
    // This gap's comma led the removed value's line, so it goes with that line.
    self = Gap { ..removed, before: joined_filler(@before, removed.before) }
  } else {
    self = Gap { ..removed, after: joined_filler(@before, removed.after) }
  }
}
