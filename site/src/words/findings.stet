// Puts the verdict on a repair into sentences.
import ../rules/stitch { ColumnIndex, column_count, row_count }
import ../rules/swatch { Swatch }
import ../rules/unraveling
import ../rules/verdict { Fault }
import ./lists { numbered }

// A finding that isn't a fault is worth knowing, but doesn't stop the repair from passing.
pub data Finding { title: Text, detail: Text, is_fault: Bool }

// These can be followed in order. Any work makes a loose loop run, so the unsecured loops come
// first.
pub fn of(swatch: Swatch) -> List<Finding> {
  var unsecured = List<Finding>(), faults = List<Finding>(), notes = List<Finding>()
  for at in 0..column_count {
    if about_loop(swatch, at) is some(finding) {
      if finding.is_fault { unsecured.push(finding) } else { notes.push(finding) }
    }

    faults += about_stitches(swatch, at)
    if about_unraveling(swatch, at) is some(finding) { notes.push(finding) }
  }

  unsecured + faults + notes
}

// Mending a row undoes all that's above it, so the lowest fault comes first.
fn about_stitches(swatch: Swatch, at: ColumnIndex) -> List<Finding> {
  Fault.all
    .map(fault => (fault, verdict.rows_with(swatch, at, fault)))
    .filter(((_, rows)) => not rows.is_empty())
    .sorted_by(((_, rows)) => rows[0])
    .map(((fault, rows)) => {
      (one, several) = names_of(fault)
      Finding {
        title: "{if rows.size == 1 { one } else { several }} in column {at + 1}, {numbered("row", rows)}",
        detail: remedy(swatch, at, fault).sentence,
        is_fault: true,
      }
    })
}

table names_of(fault: Fault) -> (Str, Str) {
  :unworked     => ("Loose strand", "Loose strands")
  :skipped      => ("Skipped strand", "Skipped strands")
  :out_of_order => ("Strand out of order", "Strands out of order")
  :reversed     => ("Reversed stitch", "Reversed stitches")
  :twisted      => ("Twisted stitch", "Twisted stitches")
}

// Releasing "any rows above" doesn't count as asking for a release, since there may be none.
table Remedy        | asks_for_release: Bool | sentence: Str {
  pull_through      | false                  | "Pull each strand through the live loop, lowest first."
  take_in_order     | false                  | "Release any rows above, and take the strands from the lowest up."
  uncross           | true                   | "Release until they’re all loose, and take them from the lowest up."
  pull_other_way    | true                   | "Knit and purl are swapped. Release until that row is loose, and pull it the other way."
  release_and_twist | true                   | "Release until that row is the live loop, and twist it open on the hook."
  twist_at_once     | false                  | "It’s the live loop already, so twist it open on the hook."
}

// This catches a slip in the table. A sentence that's reworded still counts, by its column.
claim every it: Remedy {
  it.asks_for_release or not it.sentence.starts_with("Release until")
}

fn remedy(swatch: Swatch, at: ColumnIndex, fault: Fault) -> Remedy {
  spec chain = swatch.columns[at].stitches
  spec is_found = any row in 0..row_count { verdict.fault_at(swatch, at, row) == fault }

  // The hook can mend nothing but a twist in the live loop.
  spec must_release = any place, made in chain {
    made.strand != place
      or made.kind != swatch.pattern.column(at)[made.strand].kind
      or (made.is_twisted and place < chain.size - 1)
  }

  // Nobody is asked to release a column that needs no release.
  claim if is_found and result.asks_for_release { must_release }

  // A twist is to be opened at once exactly when the live loop has the column's only one.
  claim if is_found {
    (result == :twist_at_once)
      == (fault == :twisted
        and every place, made in chain { made.is_twisted == (place == chain.size - 1) })
  }

  stitches = swatch.columns[at].stitches
  is_twisted_below = stitches[..stitches.size - 1].any(it => it.is_twisted)
  match fault {
    :unworked => :pull_through
    :skipped => :take_in_order
    :out_of_order => :uncross
    :reversed => :pull_other_way
    :twisted => if is_twisted_below { :release_and_twist } else { :twist_at_once }
  }
}

const onto_the_needle = "It’s safe there. Move it to the needle before you knit on."

fn about_loop(swatch: Swatch, at: ColumnIndex) -> Finding? {
  // The needle would skip any strand that's loose, so it's advised just for a pinned, mended
  // column.
  spec is_mended = swatch.columns[at].stitches == swatch.pattern.column(at)
  claim (result is some(finding) and finding.detail == onto_the_needle)
    == (swatch.columns[at].hold == :pin and is_mended)

  title = "Unsecured loop in column {at + 1}"
  match swatch.columns[at].hold {
    :needle => none
    :nothing => Finding {
      title,
      detail: "Nothing is holding it, so it can run. Pin it.",
      is_fault: true,
    }
    :hook => Finding {
      title,
      detail: "It would slide off as you put the hook down. Pin it.",
      is_fault: true,
    }
    :pin => Finding {
      title: "Pinned loop in column {at + 1}",
      detail: if swatch.columns[at].stitches == swatch.pattern.column(at) {
        onto_the_needle
      } else {
        "It’s safe there until the column is mended."
      },
      is_fault: false,
    }
  }
}

fn about_unraveling(swatch: Swatch, at: ColumnIndex) -> Finding? {
  undone = unraveling.of_column(swatch, at)
  if undone.unnecessary() == 0 { return none }

  column = swatch.columns[at]
  var reasons = List<Text>()
  if column.original == swatch.pattern.column(at) and not column.was_dropped {
    reasons.push("There was nothing wrong with it.")
  } else if undone.too_deep > 0 {
    reasons.push("It went {undone.too_deep.with_noun("row", "rows")} lower than it had to.")
  }

  if undone.redone > 0 {
    reasons.push(
      "{undone.redone.with_noun("stitch", "stitches")} that you’d hooked up came out again."
    )
  }

  if column.ran > 0 {
    reasons.push("It ran {column.ran.with_noun("row", "rows")} for want of a pin.")
  }

  Finding {
    title: "Unnecessary unraveling in column {at + 1}",
    detail: reasons.join(" "),
    is_fault: false,
  }
}
