// The lemmas behind the claims about columns.
part of values

// Giving one value to a stretch of items gives it to just their columns.
proof fn overwritten(
  after: [Item],
  before: [Item],
  start: Size,
  end: Size,
  value: Text?,
  column: Int,
) {
  require start <= end <= before.size == after.size, column >= 0
  require every at in 0..after.size {
    after[at].count == before[at].count
      and after[at].value == if start <= at < end { value } else { before[at].value }
  }

  claim value_at(after, column)
    == if width(before[..start]) <= column < width(before[..end]) {
      value
    } else {
      value_at(before, column)
    }

  decreases before.size

  if before.first() is some(first) {
    (next_start, next_end) = (max(start - 1, 0), max(end - 1, 0))
    prove start == 0 or before[..start] == [first] + before[1..][..next_start]
    if column >= first.count {
      overwritten(after[1..], before[1..], next_start, next_end, value, column - first.count)
    }
  }
}

proof fn joined_columns(a: [Item], b: [Item], column: Int) {
  require column >= 0
  claim value_at(a + b, column)
    == if column < width(a) { value_at(a, column) } else { value_at(b, column - width(a)) }

  if a.first() is some(first) {
    if column >= first.count { joined_columns(a[1..], b, column - first.count) }
  }
}

// A column is before the item at `at`, in it, or after it.
proof fn columns_around(items: [Item], at: Size, column: Int) {
  spec start = width(items[..at])
  spec end = start + items[at].count

  require at < items.size, column >= 0

  claim value_at(items, column)
    == if column < start {
      value_at(items[..at], column)
    } else if column < end {
      items[at].value
    } else {
      value_at(items[at + 1..], column - end)
    }
}
