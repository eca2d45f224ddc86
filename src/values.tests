fn list_of(runs: [(Count, Str)]) -> Values {
  var items = runs.map(((count, value)) => run_of(count, value, Gap {}))
  items[items.size - 1].gap = Gap { after: " ! note\n" }
  Values { items }
}

fn after_set(runs: [(Count, Str)], column: Int, value: Str) -> Text {
  var list = list_of(runs)
  list.set(column, value)
  list.text()
}

fn after_remove(runs: [(Count, Str)], column: Int) -> Text {
  var list = list_of(runs)
  list.remove(column)
  list.text()
}

test "setting one column splits a repeat around it" {
  expect after_set([(5, "a")], 1, "b") == "a, b, 3*a, ! note\n"
  expect after_set([(5, "a")], 4, "b") == "4*a, b, ! note\n"
  expect after_set([(5, "a")], 1, "a") == "5*a, ! note\n"
}

test "a new column joins a repeat, but doesn't start one" {
  expect after_set([(2, "a")], 2, "a") == "3*a, ! note\n"
  expect after_set([(2, "a")], 2, "b") == "2*a, b, ! note\n"
  expect after_set([(1, "a")], 1, "a") == "a, a, ! note\n"
  expect after_set([(1, "a")], 3, "b") == "a, 2*, b, ! note\n"
}

test "removing a column shortens a repeat, and keeps the comment" {
  expect after_remove([(3, "a")], 1) == "2*a, ! note\n"
  expect after_remove([(2, "a"), (1, "b")], 1) == "a, b, ! note\n"
  expect after_remove([(2, "a"), (1, "b")], 2) == "2*a, ! note\n"
}

fn after_insert(runs: [(Count, Str)], column: Column, spare: Column, value: Text?) -> Text {
  var list = list_of(runs)
  list.insert_over(column, spare, value)
  list.text()
}

test "inserting a column moves the later ones up, as far as a spare one" {
  expect after_insert([(1, "a"), (1, "b")], 1, 2, "n") == "a, n, b, ! note\n"
  expect after_insert([(1, "a"), (1, "b")], 1, 2, none) == "a, 1*, b, ! note\n"
  expect after_insert([(2, "a"), (3, "b")], 1, 2, "n") == "a, n, a, 2*b, ! note\n"
  expect after_insert([(1, "a")], 2, 4, "n") == "a, 1*, n, ! note\n"
}

test "an inserted column joins a repeat, and a list that needs no change keeps its spelling" {
  expect after_insert([(3, "a")], 2, 3, "a") == "4*a, ! note\n"
  expect after_insert([(2, "a"), (1, "b")], 1, 3, "a") == "3*a, b, ! note\n"
  expect after_insert([(2, "a"), (1, "a"), (1, "a")], 1, 3, "a") == "2*a, a, a, ! note\n"
  expect after_insert([(1, "a")], 2, 4, none) == "a, ! note\n"
}

test "replacing within ranges splits a repeat only at their ends, and fills no empty column" {
  var list = list_of([(5, "a"), (1, "b"), (2, "c"), (1, "d")])
  list.fill(6, 1, none)
  ranges = [ColumnRange { start: 1, end: 3 }, ColumnRange { start: 3, end: 20 }]
  list.replace_within(ranges, (at, value) => if value == "b" { none } else { "{value}{at}" })
  expect list.text() == "a, 2*a0, 2*a1, b, 1*, c1, d1, ! note\n"
}

test "a huge repeat is edited without being expanded" {
  expect after_set([(2_000_000_000, "a")], 1, "b") == "a, b, 1999999998*a, ! note\n"
}

type Word = a | b | c
type Start = Int where 0 <= it <= 8
type Few = Int where 1 <= it <= 4
type Moved = Int where 0 <= it <= 3
type Step = fill(Start, Few, Word) | remove(Few) | insert(Start, Moved, Word?)

test "a list agrees with a plain list of its columns" (steps: List<Step>) {
  var list = Values {}, model = List<Text?>.filled(12, none)
  for step in steps {
    match step {
      :fill(column, count, word) => {
        list.fill(column, count, word.name)
        for at in column..column + count { model[at] = word.name }
      }
      :remove(column) => {
        list.remove(column)
        _ = model.remove(column)
        model.push(none)
      }
      :insert(column, moved, word) => {
        value = word.map(chosen => Text(chosen.name))
        list.insert_over(column, column + moved, value)
        _ = model.remove(column + moved)
        model.insert(column, value)
      }
    }

    for column, value in model { expect list.get(column) == value }
    expect list.size() == (model.find_last_where(value => value is not none) else -1) + 1
  }
}

test "lists are lined up by column, however their repeats fall" {
  lists = [list_of([(4, "a"), (1, "b")]).starting_at(1), list_of([(1, "c"), (5, "d")])]
  expect side_by_side(lists) == [
    Stretch { count: 1, values: ["a", "c"] },
    Stretch { count: 2, values: ["a", "d"] },
    Stretch { count: 1, values: ["b", "d"] },
    Stretch { count: 2, values: [none, "d"] },
  ]
}
