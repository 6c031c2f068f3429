// A rehearsal was once one mistake in one of five patterns, with the right side facing. Its links
// and its saved repairs still have to open.
import ../rules/column { Flaw }
import ../rules/pattern { Named, Pattern, first_five }
import ../rules/stitch { StitchNumber, column_count }
import ./code
import ./own { OwnKnitting, Slip }

// Its mistake was always below the needle.
pub type Depth = Int where 1 <= it <= 8

pub data SimpleRehearsal { pattern: Named, flaw: Flaw, column: StitchNumber, rows_down: Depth }

pub fn SimpleRehearsal.knitting(self) -> OwnKnitting {
  var slips: [Slip?; column_count] = [none; column_count]
  slips[@column - 1] = Slip { flaw: @flaw, row: own.row_at(@rows_down) }
  OwnKnitting { pattern: Pattern(@pattern), facing: :right, slips }
}

fn from_knitting(knitting: OwnKnitting) -> SimpleRehearsal? {
  claim if result is some(simple) { simple.knitting() == knitting }

  pattern = try first_five.first_where(it => Pattern(it) == knitting.pattern)
  at = try knitting.slips.find_where(it => it is not none)
  slip = try knitting.slips[at]
  simple = SimpleRehearsal {
    pattern,
    flaw: slip.flaw,
    column: at + 1,
    rows_down: try Depth.of(own.rows_down(slip.row)),
  }

  if simple.knitting() == knitting { simple } else { none }
}

// The name that a rehearsal's repair is saved under. A simple one keeps the name that it had.
pub fn name_of(knitting: OwnKnitting) -> Text {
  it = from_knitting(knitting) else return "knitting {code.write(knitting)}"
  "{it.pattern.name} {it.flaw.name} {it.column} {it.rows_down}"
}

// Different knitting never shares a saved repair.
pub proof fn names_differ(one: OwnKnitting, other: OwnKnitting) {
  claim if name_of(one) returns name and name_of(other) returns other_name {
    (name == other_name) == (one == other)
  }

  // A code reads back as its own knitting, so no two share one.
  code.only_the_whole_code_reads_back(one, "")
  code.only_the_whole_code_reads_back(other, "")
}
