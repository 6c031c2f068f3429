// Names rows or columns as the page numbers them, as in "row 3", "rows 3 and 5" or "rows 3 to 6".
// The indexes start at 0, and are in order.
pub fn numbered(noun: Str, indexes: [Int]) -> Text {
  require not indexes.is_empty()

  numbers = indexes.map(index => "{index + 1}")
  last = numbers.size - 1
  if last == 0 { return "{noun} {numbers[0]}" }
  if last > 1 and indexes[last] - indexes[0] == last {
    return "{noun}s {numbers[0]} to {numbers[last]}"
  }

  "{noun}s {numbers[..last].join(", ")} and {numbers[last]}"
}

expect numbered("row", [2]) == "row 3"
expect numbered("row", [2, 3]) == "rows 3 and 4"
expect numbered("row", [2, 3, 4]) == "rows 3 to 5"
expect numbered("column", [0, 3, 4]) == "columns 1, 4 and 5"
