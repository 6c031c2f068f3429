import ./stitch { column_count }

// The rows from the top down, with "v" for a knit and "-" for a purl.
fn chart(pattern: Pattern) -> List<Text> {
  rows = List.filled_by(row_count, row => {
    List
      .filled_by(column_count, column => if pattern.column(column)[row].kind == :knit {
        "v"
      } else {
        "-"
      })
      .join("")
  })

  rows.reversed()
}

expect chart(:stockinette).all(row => row == "vvvvvvvvv")
expect chart(:rib).all(row => row == "v-vv-vv-v")
expect chart(:garter)[7..] == ["vvvvvvvvv", "---------", "vvvvvvvvv"]
expect chart(:seed)[7..] == ["v-v-v-v-v", "-v-v-v-v-", "v-v-v-v-v"]

expect chart(:diamond) == [
  "vvvvvvvvv",
  "vvvv-vvvv",
  "vvv-v-vvv",
  "vv-vvv-vv",
  "v-vvvvv-v",
  "vv-vvv-vv",
  "vvv-v-vvv",
  "vvvv-vvvv",
  "vvvvvvvvv",
  "vvvvvvvvv",
]
