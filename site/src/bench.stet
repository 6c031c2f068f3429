// The repair that's in progress.
import extra/undo
import ./rules/stitch { ColumnIndex }
import ./rules/swatch { Mistake, Move, Setup, Swatch }
import ./words/remarks { Remark }

pub var piece =
  Swatch(Setup { pattern: :stockinette, mistakes: [Mistake { flaw: :dropped, column: 4, row: 5 }] })

// The column that the tools act on. Finding the right one is the learner's first job.
pub var selected: ColumnIndex? = none

pub var remark = remarks.opening

var history = undo.History<Swatch>.new()

pub live can_undo = @history.can_undo()

pub fn select(at: ColumnIndex) {
  @selected = at
  @remark = remarks.about_column(@piece, at)
}

pub fn make(move: Move) {
  if @selected is none and move != :turn {
    @remark = remarks.no_column
    return
  }

  // Turning the work is the same whichever column it's given.
  at = @selected else 0
  before = @piece
  @piece.make(move, at) catch refusal {
    @remark = remarks.refused(refusal)
    return
  }

  @remark = remarks.after_move(move, at, before, @piece)
  @history.record(before)
}

pub fn take_back() {
  if @history.undo(edit @piece) { @remark = Remark { text: "You took back your last move." } }
}
