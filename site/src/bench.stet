// The repair that's in progress, and what the page last said about it.
import ./address
import ./course/attempt { Attempt, NoColumn }
import ./progress
import ./rules/stitch { ColumnIndex }
import ./rules/swatch { Move, Refusal }
import ./words/remarks { Remark }
import ./workbag

var current = open_exercise()
pub var remark = remarks.opening

pub live piece = @current.piece
pub live selected = @current.selected
pub live is_debriefing = @current.is_debriefing
pub live can_undo = @current.can_undo()
pub live is_as_found = @current.is_as_found()

// This goes by the name, since two mysteries can be the same exercise, and each has its own repair.
task follow_the_address {
  restart on address.exercise_name

  pick_up()
}

// Back and Forward can show this page again as it was, when another visit has done more since. This
// is the first of the defenses that workbag.stet lists.
task catch_up_when_shown_again {
  loop {
    await Window.wait_for(["pageshow"])
    if workbag.history_of(address.exercise_name) != @current.history { pick_up() }
  }
}

fn pick_up() {
  @current = open_exercise()
  @remark = if @is_as_found { remarks.opening } else { remarks.picked_up }
}

fn open_exercise() -> Attempt {
  Attempt(address.exercise.setup, address.lesson, workbag.history_of(address.exercise_name))
}

fn save() { workbag.keep(address.exercise_name, @current.history) }

pub fn start_over() {
  claim after Attempt.start_over returned _ { workbag.keep called }

  @remark = if @is_as_found { remarks.opening } else { remarks.started_over }
  @current.start_over()
  save()
}

pub fn select(at: ColumnIndex) {
  @current.select(at)
  @remark = remarks.about_column(@piece, at)
}

pub fn can_release() -> Bool {
  @selected is some(at) and @piece.refusal(:release, at) is none
}

pub fn make(move: Move) {
  claim after Attempt.make returned _ { workbag.keep called }

  before = @piece
  @current.make(move) catch problem {
    @remark = match problem {
      NoColumn(_) => remarks.no_column
      Refusal(refusal) => remarks.refused(refusal)
    }

    return
  }

  save()
  @remark = remarks.after_move(move, @current.column_in_hand(), before, @piece)
}

pub fn take_back() {
  claim after Attempt.take_back returned true { workbag.keep called }

  if @current.take_back() { @remark = Remark { text: "You took back your last move." } }
  save()
}

pub fn check() {
  if @current.check() is some(lesson) { progress.record_pass(lesson) }
  @remark = remarks.at_debrief(@piece)
}

pub fn keep_working() {
  @current.keep_working()
  @remark = if @selected is some(at) { remarks.about_column(@piece, at) } else { remarks.opening }
}
