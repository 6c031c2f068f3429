// The first links to a rehearsal gave one mistake in one of five patterns, with the right side
// facing. They've been posted, so they still have to open.
import ../rules/column { Flaw }
import ../rules/pattern { Named, Pattern, first_five }
import ../rules/stitch { StitchNumber, column_count }
import ./own { OwnKnitting, Slip }

// Their mistake was always below the needle.
pub type Depth = Int where 1 <= it <= 8

pub data FirstLink { pattern: Named, flaw: Flaw, column: StitchNumber, rows_down: Depth }

pub fn FirstLink.knitting(self) -> OwnKnitting {
  var slips: [Slip?; column_count] = [none; column_count]
  slips[@column - 1] = Slip { flaw: @flaw, row: own.row_at(@rows_down) }
  OwnKnitting { pattern: Pattern(@pattern), facing: :right, slips }
}

// Gives none for knitting that no first link could describe.
pub fn link_to(knitting: OwnKnitting) -> FirstLink? {
  claim if result is some(link) { link.knitting() == knitting }

  pattern = try first_five.first_where(it => Pattern(it) == knitting.pattern)
  at = try knitting.slips.find_where(it => it is not none)
  slip = try knitting.slips[at]
  link = FirstLink {
    pattern,
    flaw: slip.flaw,
    column: at + 1,
    rows_down: try Depth.of(own.rows_down(slip.row)),
  }

  if link.knitting() == knitting { link } else { none }
}
