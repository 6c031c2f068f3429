// Whether the coach is on, and what the coach is pointing at.
import icons { Icon }
import ./address
import ./bench
import ./rules/coach
import ./rules/stitch { ColumnIndex }
import ./rules/swatch { Move }
import ./words/hints

var is_on = false

// The first lesson is a guided tour. After that, the coach waits to be asked.
//
// The coach has nothing saved, so this goes by the exercise and not by its name. The two differ
// only between mysteries that happen to be the same swatch, where the coach stays as it was.
task follow_the_address {
  restart on address.exercise

  @is_on = address.lesson == 1
}

live advice = if @is_on and not bench.is_debriefing { coach.advise(bench.piece) } else { none }

// The coach points at a column until that's chosen, and then at a tool.
pub live column: ColumnIndex? = if @advice is some(next) and next.at != bench.selected {
  next.at
} else {
  none
}

pub live move: Move? = if @column is none { @advice?.move } else { none }

pub view Coach() {
  <div class="coach" class.on={@is_on}>
    <button aria-pressed={@is_on} on.click={@is_on = not @is_on}>
      <Icon name={if @is_on { icons.lightbulb } else { icons.lightbulb_off }}/>"Coach"
    </button>
    <p class="hint" aria-live="polite">{hint()}</p>
  </div>
}

fn hint() -> Text {
  if not @is_on {
    return "Stuck? The coach can talk you through from wherever you are."
  }

  next = @advice else return hints.finished
  if @column is none {
    hints.what_to_do(bench.piece, next)
  } else {
    hints.where_to_look(bench.piece, next)
  }
}
