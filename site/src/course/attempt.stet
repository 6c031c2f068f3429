// One try at an exercise. The page's handlers can change it only by the methods here.
import extra/undo
import ../rules/stitch { ColumnIndex }
import ../rules/swatch { Move, Setup, Swatch }
import ../rules/verdict
import ./lessons

const undo_limit = 1000

pub data NoColumn {}

pub type Attempt {
  // The lesson that a pass would tick. A rehearsal or a mystery has none.
  pub readonly lesson: lessons.Number?,
  pub readonly setup: Setup,
  pub readonly piece: Swatch,
  // The column that the tools act on. Finding the right one is the learner's first job.
  pub readonly selected: ColumnIndex? = none,
  pub readonly is_debriefing: Bool = false,
  history: undo.History<Swatch>,
}
  claim @history.max_steps == undo_limit

pub fn Attempt.new(setup: Setup, lesson: lessons.Number?) -> Attempt {
  claim result.piece == Swatch(setup) and result.setup == setup and result.lesson == lesson
  claim result.selected is none and not result.is_debriefing and not result.can_undo()

  Attempt {
    lesson,
    setup,
    piece: Swatch(setup),
    history: undo.History<Swatch>.new(max_steps: undo_limit),
  }
}

pub fn Attempt.select(edit self, at: ColumnIndex) {
  claim identical(self, Attempt { ..old self, selected: at })

  @selected = at
}

// Turning the work is the same whichever column it's given.
pub fn Attempt.column_in_hand(self) -> ColumnIndex { @selected else 0 }

pub fn Attempt.make(edit self, move: Move) {
  // Only turning can do without a column. Otherwise, the swatch's own rules decide.
  spec at = old @selected else 0
  claim succeeds
    == old ((@selected is not none or move == :turn) and @piece.refusal(move, at) is none)
  claim if fails { identical(self, old self) } else { @piece == after_move(old @piece, move, at) }
  claim identical(self, Attempt { ..old self, piece: @piece, history: @history })

  // Undo brings back the whole swatch, with any loop that ran and the counts of what was undone.
  claim if succeeds { @can_undo() and @after_undo().piece == old @piece }

  // A second Undo then does what the first would have done, had this move not been made.
  claim if succeeds { @after_undo().after_undo().piece == old @after_undo().piece }

  if @selected is none and move != :turn { fail NoColumn {} }
  before = @piece
  @piece.make(move, @column_in_hand())
  @history.record(before)
}

pub fn Attempt.start_over(edit self) {
  claim @piece == Swatch(@setup) and @selected is none and not @is_debriefing
  claim @setup == old @setup and @lesson == old @lesson

  // A slip of the finger costs nothing: if there was any work to lose, Undo brings it back.
  claim if @piece != old @piece { @can_undo() and @after_undo().piece == old @piece }

  if not @is_as_found() { @history.record(@piece) }
  @piece = Swatch(@setup)
  @selected = none
  @is_debriefing = false
}

pub fn Attempt.is_as_found(self) -> Bool { @piece == Swatch(@setup) }

pub fn Attempt.can_undo(self) -> Bool { @history.can_undo() }

// Returns false if there's no move to take back.
pub fn Attempt.take_back(edit self) -> Bool {
  claim result == old @can_undo()
  claim if not result { identical(self, old self) }
  claim identical(self, Attempt { ..old self, piece: @piece, history: @history })

  @history.undo(edit @piece)
}

// Opens the debrief, and gives the lesson that has earned a tick.
pub fn Attempt.check(edit self) -> lessons.Number? {
  spec is_mended = every at, column in old @piece.columns {
    column.stitches == old @piece.pattern.column(at) and column.hold is :needle | :pin
  }

  claim result == if is_mended { @lesson } else { none }
  claim identical(self, Attempt { ..old self, is_debriefing: true })

  @is_debriefing = true
  if verdict.passes(@piece) { @lesson } else { none }
}

pub fn Attempt.keep_working(edit self) {
  claim identical(self, Attempt { ..old self, is_debriefing: false })

  @is_debriefing = false
}

// A claim can't edit a value, so these two give it an edited copy.
fn after_move(take piece: Swatch, move: Move, at: ColumnIndex) -> Swatch {
  piece.make(move, at)
  piece
}

fn Attempt.after_undo(take self) -> Attempt {
  _ = @take_back()
  self
}
