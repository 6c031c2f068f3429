// One try at an exercise. The page's handlers can change it only by the methods here.
import json { Json }
import ../rules/stitch { ColumnIndex }
import ../rules/swatch { Move, Setup, Swatch }
import ../rules/verdict
import ./lessons

pub data NoColumn {}

// Something that changed the swatch, and that Undo can take back.
pub type Change = make(Move, ColumnIndex) | start_over
pub Change is Json

pub type Attempt {
  // The lesson that a pass would tick. A rehearsal or a mystery has none.
  pub readonly lesson: lessons.Number?,
  pub readonly setup: Setup,
  pub readonly piece: Swatch,
  // The column that the tools act on. Finding the right one is the learner's first job.
  pub readonly selected: ColumnIndex? = none,
  pub readonly is_debriefing: Bool = false,
  pub readonly history: List<Change>,
}
  // The history tells the whole story, so it's all that Undo needs, and all that has to be saved.
  claim @piece == outcome(@setup, @history)

// With a history, this picks up an attempt where it was left.
pub fn Attempt.new(setup: Setup, lesson: lessons.Number?, history: [Change] = []) -> Attempt {
  claim result.setup == setup and result.lesson == lesson and result.history == history
  claim if history.is_empty() { result.piece == Swatch(setup) and not result.can_undo() }
  claim result.selected is none and not result.is_debriefing

  Attempt { lesson, setup, piece: replay(setup, history), history }
}

// An attempt that's picked up again has the same swatch, down to the counts of what was undone.
pub proof fn history_brings_it_back(left: Attempt) {
  claim Attempt(left.setup, left.lesson, left.history).piece == left.piece
}

pub fn Attempt.select(edit self, at: ColumnIndex) {
  claim identical(self, Attempt { ..old self, selected: at })

  @selected = at
}

// Turning the work is the same whichever column it's given.
pub fn Attempt.column_in_hand(self) -> ColumnIndex { @selected else 0 }

pub fn Attempt.make(edit self, move: Move) {
  // Only turning can do without a column. Otherwise, the swatch's own rules decide.
  spec at = old @selected else 0
  claim succeeds
    == old ((@selected is not none or move == :turn) and @piece.refusal(move, at) is none)
  claim if fails { identical(self, old self) } else { @piece == after_move(old @piece, move, at) }
  claim identical(self, Attempt { ..old self, piece: @piece, history: @history })

  // Undo brings back the whole swatch, with any loop that ran and the counts of what was undone.
  claim if succeeds { @can_undo() and @after_undo().piece == old @piece }

  // Any further Undo then does what it would have done, had this move not been made.
  claim if succeeds { @after_undo().history == old @history }

  if @selected is none and move != :turn { fail NoColumn {} }
  in_hand = @column_in_hand()
  @piece.make(move, in_hand)
  @history.push(:make(move, in_hand))
}

pub fn Attempt.start_over(edit self) {
  claim @piece == Swatch(@setup) and @selected is none and not @is_debriefing
  claim @setup == old @setup and @lesson == old @lesson

  // A slip of the finger costs nothing: if there was any work to lose, Undo brings it back.
  claim if @piece != old @piece { @can_undo() and @after_undo().piece == old @piece }
  claim if @piece != old @piece { @after_undo().history == old @history }

  if not @is_as_found() { @history.push(:start_over) }
  @piece = Swatch(@setup)
  @selected = none
  @is_debriefing = false
}

pub fn Attempt.is_as_found(self) -> Bool { @piece == Swatch(@setup) }

pub fn Attempt.can_undo(self) -> Bool { not @history.is_empty() }

// Returns false if there's nothing to take back.
pub fn Attempt.take_back(edit self) -> Bool {
  claim result == old @can_undo()
  claim if not result { identical(self, old self) }
  claim if result { @history == (old @history)[..old @history.size - 1] }
  claim identical(self, Attempt { ..old self, piece: @piece, history: @history })

  if @history.pop() is none { return false }
  @piece = replay(@setup, @history)
  true
}

// Opens the debrief, and gives the lesson that has earned a tick.
pub fn Attempt.check(edit self) -> lessons.Number? {
  spec is_mended = every at, column in old @piece.columns {
    column.stitches == old @piece.pattern.column(at) and column.hold is :needle | :pin
  }

  claim result == if is_mended { @lesson } else { none }
  claim identical(self, Attempt { ..old self, is_debriefing: true })

  @is_debriefing = true
  if verdict.passes(@piece) { @lesson } else { none }
}

pub fn Attempt.keep_working(edit self) {
  claim identical(self, Attempt { ..old self, is_debriefing: false })

  @is_debriefing = false
}

fn replay(setup: Setup, history: [Change]) -> Swatch {
  claim result == outcome(setup, history)

  var piece = Swatch(setup)
  for done, change in history {
    // The swatch is what the changes so far make of a fresh one.
    invariant piece == outcome(setup, history[..done])

    piece = after_change(piece, change, setup)
  }

  piece
}

spec fn outcome(setup: Setup, history: [Change]) -> Swatch {
  last = history.last() else return Swatch(setup)
  after_change(outcome(setup, history[..history.size - 1]), last, setup)
}

// A saved history may have been altered, so a move may be refused. It then changes nothing.
fn after_change(take piece: Swatch, change: Change, setup: Setup) -> Swatch {
  match change {
    :make(move, at) => piece.make(move, at) catch _ {}
    :start_over => piece = Swatch(setup)
  }

  piece
}

// A claim can't edit a value, so these two give it an edited copy.
fn after_move(take piece: Swatch, move: Move, at: ColumnIndex) -> Swatch {
  piece.make(move, at)
  piece
}

fn Attempt.after_undo(take self) -> Attempt {
  _ = @take_back()
  self
}
