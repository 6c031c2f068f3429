// The repair that's in progress.
import extra/undo
import ./address
import ./progress
import ./rules/stitch { ColumnIndex }
import ./rules/swatch { Move, Swatch }
import ./rules/verdict
import ./words/remarks { Remark }

pub var piece = Swatch(address.exercise.setup)

// The column that the tools act on. Finding the right one is the learner's first job.
pub var selected: ColumnIndex? = none

pub var remark = remarks.opening
pub var is_debriefing = false

var history = undo.History<Swatch>.new()

pub live can_undo = @history.can_undo()

task follow_the_address {
  restart on address.exercise

  start_over()
}

pub fn start_over() {
  @piece = Swatch(address.exercise.setup)
  @selected = none
  @remark = remarks.opening
  @is_debriefing = false
  @history.clear()
}

pub fn select(at: ColumnIndex) {
  @selected = at
  @remark = remarks.about_column(@piece, at)
}

pub fn can_release() -> Bool {
  @selected is some(at) and @piece.refusal(:release, at) is none
}

pub fn make(move: Move) {
  if @selected is none and move != :turn {
    @remark = remarks.no_column
    return
  }

  // Turning the work is the same whichever column it's given.
  at = @selected else 0
  before = @piece
  @piece.make(move, at) catch refusal {
    @remark = remarks.refused(refusal)
    return
  }

  @remark = remarks.after_move(move, at, before, @piece)
  @history.record(before)
}

pub fn take_back() {
  if @history.undo(edit @piece) { @remark = Remark { text: "You took back your last move." } }
}

pub fn check() {
  @is_debriefing = true
  @remark = remarks.at_debrief(@piece)
  if verdict.passes(@piece) and address.lesson is some(number) { progress.record_pass(number) }
}

pub fn keep_working() {
  @is_debriefing = false
  @remark = if @selected is some(at) { remarks.about_column(@piece, at) } else { remarks.opening }
}
