// The rows from the top down, with "v" for a knit and "-" for a purl.
fn chart(named: Named) -> List<Text> {
  pattern = Pattern(named)
  rows = List.filled_by(row_count, row => {
    List
      .filled_by(column_count, column => if pattern.column(column)[row].kind == :knit {
        "v"
      } else {
        "-"
      })
      .join("")
  })

  rows.reversed()
}

expect chart(:stockinette).all(row => row == "vvvvvvvvv")
expect chart(:rib).all(row => row == "v-vv-vv-v")
expect chart(:rib_1x1).all(row => row == "v-v-v-v-v")
expect chart(:rib_2x2).all(row => row == "vv--vv--v")
expect chart(:garter)[7..] == ["vvvvvvvvv", "---------", "vvvvvvvvv"]
expect chart(:seed)[7..] == ["v-v-v-v-v", "-v-v-v-v-", "v-v-v-v-v"]

expect chart(:diamond) == [
  "vvvvvvvvv",
  "vvvv-vvvv",
  "vvv-v-vvv",
  "vv-vvv-vv",
  "v-vvvvv-v",
  "vv-vvv-vv",
  "vvv-v-vvv",
  "vvvv-vvvv",
  "vvvvvvvvv",
  "vvvvvvvvv",
]

test "a chart has a pattern's name only while every square is the same" {
  named = each(Named.all)
  var pattern = Pattern(named)
  expect pattern.label() == named.label
  pattern.swap(:one(each(0, 8), each(0, 9)))
  expect pattern.label() == "Your chart"
}
