import ../rules/coach
import ../rules/column { Flaw }
import ../rules/helpers { botched, make_unless_refused, middle, worked }
import ../rules/pattern { Pattern }
import ../rules/stitch { Face, row_count }
import ../rules/swatch { Move, Setup }

fn titles(swatch: Swatch) -> List<Text> { of(swatch).map(finding => finding.title) }

test "each kind of fault is named with its rows" {
  swatch = worked(:stockinette, :dropped, 2, [
    :hook(:front), :twist, :pull(4), :pull(3), :pull(6), :hook(:rear), :pull(7),
  ])
  expect titles(swatch) == [
    "Unsecured loop in column 5",
    "Twisted stitch in column 5, row 3",
    "Strands out of order in column 5, rows 4 and 5",
    "Skipped strand in column 5, row 6",
    "Reversed stitch in column 5, row 8",
    "Loose strands in column 5, rows 9 and 10",
  ]
}

fn twist_advice(swatch: Swatch) -> List<Text> {
  of(swatch).filter(it => it.title.starts_with("Twisted")).map(it => it.detail)
}

test "in any row, a twisted stitch is to be released to until it's the live loop, and no further" {
  row = each(1..=9)
  var swatch = worked(:seed, :twisted, row, [])
  for _ in row..9 {
    expect twist_advice(swatch) == [Remedy.release_and_twist.sentence]
    swatch.make(:release, middle)
  }

  expect twist_advice(swatch) == [Remedy.twist_at_once.sentence]
}

test "a twist in a reversed stitch below counts, so the live loop's isn't the column's only one" {
  is_twisted_below = each(false, true)
  var swatch = worked(:stockinette, :dropped, 7, [:hook(:rear), :pull(8)])
  if is_twisted_below { swatch.make(:twist, middle) }
  for move in [Move.hook(:front), :pull(9), :twist] { swatch.make(move, middle) }
  expect titles(swatch)[1..]
    == ["Reversed stitch in column 5, row 9", "Twisted stitch in column 5, row 10"]
  expect twist_advice(swatch) == [
    if is_twisted_below {
      Remedy.release_and_twist.sentence
    } else {
      Remedy.twist_at_once.sentence
    },
  ]
}

test "unnecessary unraveling is explained by its cause" {
  var swatch = worked(:stockinette, :dropped, 8, [:hook(:front), :pull(9), :release])
  swatch.make(:release, 0)
  swatch.make(:release, 0)
  expect of(swatch).filter(finding => not finding.is_fault).map(finding => finding.detail) == [
    "There was nothing wrong with it.",
    "It went 2 rows lower than it had to. 1 stitch that you’d hooked up came out again. "
      + "It ran 2 rows for want of a pin.",
  ]
}

test "a column that had a mistake, in any row, is never said to have had nothing wrong" {
  (flaw, row) = (each(Flaw.all), each(1..=9))
  var swatch = worked(:rib, flaw, row, [])
  while swatch.columns[middle].can_unravel() { swatch.make(:release, middle) }
  depth = if flaw == :reversed { row - 1 } else { row }
  reasons = of(swatch).filter(it => not it.is_fault).map(it => it.detail)
  expect reasons.size == min(depth, 1)
  expect reasons.all(it => it == "It went {depth.with_noun("row", "rows")} lower than it had to.")
}

test "a fault is listed exactly when the repair fails" (
  setup: Setup,
  at: ColumnIndex,
  mess: List<Move>,
) {
  var swatch = Swatch(setup)
  for move in mess { make_unless_refused(edit swatch, move, at) }

  loop {
    expect of(swatch).any(finding => finding.is_fault) != verdict.passes(swatch)
    advice = coach.advise(swatch) else break
    swatch.make(advice.move, advice.at)
  }
}

const openings: List<(Fault, Text)> = [
  (:unworked, "Loose strand"),
  (:skipped, "Skipped strand"),
  (:out_of_order, "Strands out of order"),
  (:reversed, "Reversed stitch"),
  (:twisted, "Twisted stitch"),
]

test "each column's faults, loop and waste are all reported" (
  pattern: Pattern,
  facing: Face,
  seed: Int,
) {
  swatch = botched(pattern, facing, seed)
  found = of(swatch)
  expect found == found.filter(it => it.is_fault) + found.filter(it => not it.is_fault)
  for at, column in swatch.columns {
    own = found.map(it => it.title).filter(title => title.contains("in column {at + 1}"))
    for (fault, opening) in openings {
      rows = verdict.rows_with(swatch, at, fault)
      named = own.filter(title => title.starts_with(opening))
      expect named.size == min(rows.size, 1)
      expect named.all(title => title.ends_with(numbered("row", rows)))
    }

    expect own.has("Unsecured loop in column {at + 1}") == (column.hold is :hook | :nothing)
    expect own.has("Pinned loop in column {at + 1}") == (column.hold == :pin)

    // The swatch began with no mistake, and each of its columns was released.
    expect own.has("Unnecessary unraveling in column {at + 1}")
  }
}

// Each fault's opening words and its column, in the order that does no harm. Any work makes a loose
// loop run, and mending a row undoes all that's above it.
fn harmless_order(swatch: Swatch) -> List<(Text, Text)> {
  var order = List<(Text, Text)>()
  for at, column in swatch.columns {
    if column.hold is :hook | :nothing { order.push(("Unsecured loop", "in column {at + 1}")) }
  }

  for at in 0..column_count {
    for row in 0..row_count {
      for (fault, opening) in openings {
        entry: (Text, Text) = (opening, "in column {at + 1}")
        if verdict.fault_at(swatch, at, row) == fault and not order.has(entry) { order.push(entry) }
      }
    }
  }

  order
}

test "every loop is secured before any work, and no row is mended before a fault below it" (
  pattern: Pattern,
  facing: Face,
  seed: Int,
) {
  swatch = botched(pattern, facing, seed)
  found = of(swatch)
  order = harmless_order(swatch)
  expect found.count(it => it.is_fault) == order.size
  for place, (opening, column) in order {
    expect found[place].title.starts_with(opening) and found[place].title.contains(column)
  }
}
