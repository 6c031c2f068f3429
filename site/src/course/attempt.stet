// One try at an exercise. The page's handlers can change it only by the methods here.
import json { Json }
import ../rules/stitch { ColumnIndex }
import ../rules/swatch { Move, Setup, Swatch }
import ../rules/verdict
import ./lessons

pub data NoColumn {}

// Something that changed the swatch, and that Undo can take back.
pub type Step = make(Move, ColumnIndex) | start_over
pub Step is Json

pub type Attempt {
  // The lesson that a pass would tick. A rehearsal or a mystery has none.
  pub readonly lesson: lessons.Number?,
  pub readonly setup: Setup,
  pub readonly piece: Swatch,
  // The column that the tools act on. Finding the right one is the learner's first job.
  pub readonly selected: ColumnIndex? = none,
  pub readonly is_debriefing: Bool = false,
  pub readonly steps: List<Step>,
}
  // The steps tell the whole story, so they're all that Undo needs, and all that has to be saved.
  claim @piece == outcome(@setup, @steps)

// With `steps`, this picks up an attempt where it was left.
pub fn Attempt.new(setup: Setup, lesson: lessons.Number?, steps: [Step] = []) -> Attempt {
  claim result.setup == setup and result.lesson == lesson and result.steps == steps
  claim if steps.is_empty() { result.piece == Swatch(setup) and not result.can_undo() }
  claim result.selected is none and not result.is_debriefing

  Attempt { lesson, setup, piece: replay(setup, steps), steps }
}

// An attempt that's picked up again has the same swatch, down to the counts of what was undone.
pub proof fn steps_bring_it_back(left: Attempt) {
  claim Attempt(left.setup, left.lesson, left.steps).piece == left.piece
}

pub fn Attempt.select(edit self, at: ColumnIndex) {
  claim identical(self, Attempt { ..old self, selected: at })

  @selected = at
}

// Turning the work is the same whichever column it's given.
pub fn Attempt.column_in_hand(self) -> ColumnIndex { @selected else 0 }

pub fn Attempt.make(edit self, move: Move) {
  // Only turning can do without a column. Otherwise, the swatch's own rules decide.
  spec at = old @selected else 0
  claim succeeds
    == old ((@selected is not none or move == :turn) and @piece.refusal(move, at) is none)
  claim if fails { identical(self, old self) } else { @piece == after_move(old @piece, move, at) }
  claim identical(self, Attempt { ..old self, piece: @piece, steps: @steps })

  // Undo brings back the whole swatch, with any loop that ran and the counts of what was undone.
  claim if succeeds { @can_undo() and @after_undo().piece == old @piece }

  // Any further Undo then does what it would have done, had this move not been made.
  claim if succeeds { @after_undo().steps == old @steps }

  if @selected is none and move != :turn { fail NoColumn {} }
  in_hand = @column_in_hand()
  @piece.make(move, in_hand)
  @steps.push(:make(move, in_hand))
}

pub fn Attempt.start_over(edit self) {
  claim @piece == Swatch(@setup) and @selected is none and not @is_debriefing
  claim @setup == old @setup and @lesson == old @lesson

  // A slip of the finger costs nothing: if there was any work to lose, Undo brings it back.
  claim if @piece != old @piece { @can_undo() and @after_undo().piece == old @piece }
  claim if @piece != old @piece { @after_undo().steps == old @steps }

  if not @is_as_found() { @steps.push(:start_over) }
  @piece = Swatch(@setup)
  @selected = none
  @is_debriefing = false
}

pub fn Attempt.is_as_found(self) -> Bool { @piece == Swatch(@setup) }

pub fn Attempt.can_undo(self) -> Bool { not @steps.is_empty() }

// Returns false if there's no step to take back.
pub fn Attempt.take_back(edit self) -> Bool {
  claim result == old @can_undo()
  claim if not result { identical(self, old self) }
  claim if result { @steps == (old @steps)[..old @steps.size - 1] }
  claim identical(self, Attempt { ..old self, piece: @piece, steps: @steps })

  if @steps.pop() is none { return false }
  @piece = replay(@setup, @steps)
  true
}

// Opens the debrief, and gives the lesson that has earned a tick.
pub fn Attempt.check(edit self) -> lessons.Number? {
  spec is_mended = every at, column in old @piece.columns {
    column.stitches == old @piece.pattern.column(at) and column.hold is :needle | :pin
  }

  claim result == if is_mended { @lesson } else { none }
  claim identical(self, Attempt { ..old self, is_debriefing: true })

  @is_debriefing = true
  if verdict.passes(@piece) { @lesson } else { none }
}

pub fn Attempt.keep_working(edit self) {
  claim identical(self, Attempt { ..old self, is_debriefing: false })

  @is_debriefing = false
}

fn replay(setup: Setup, steps: [Step]) -> Swatch {
  claim result == outcome(setup, steps)

  var piece = Swatch(setup)
  for done, step in steps {
    // The swatch is what the steps so far make of a fresh one.
    invariant piece == outcome(setup, steps[..done])

    piece = after_step(piece, step, setup)
  }

  piece
}

spec fn outcome(setup: Setup, steps: [Step]) -> Swatch {
  last = steps.last() else return Swatch(setup)
  after_step(outcome(setup, steps[..steps.size - 1]), last, setup)
}

// Saved steps may have been altered, so one may be refused. It then changes nothing.
fn after_step(take piece: Swatch, step: Step, setup: Setup) -> Swatch {
  match step {
    :make(move, at) => piece.make(move, at) catch _ {}
    :start_over => piece = Swatch(setup)
  }

  piece
}

// A claim can't edit a value, so these two give it an edited copy.
fn after_move(take piece: Swatch, move: Move, at: ColumnIndex) -> Swatch {
  piece.make(move, at)
  piece
}

fn Attempt.after_undo(take self) -> Attempt {
  _ = @take_back()
  self
}
