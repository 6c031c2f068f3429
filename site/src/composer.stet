// A form in which to copy a mistake from one's own knitting.
import widgets/dialog
import ./address
import ./bench
import ./course/own
import ./course/practice
import ./picture/knitting { Knitting }
import ./picture/layout
import ./picture/yarn
import ./rules/column { Flaw }
import ./rules/pattern { Named, Pattern }
import ./rules/stitch { column_count, column_of, number_of, row_count }
import ./rules/swatch { Mistake, Setup, Swatch }

const usual_mistake = Mistake { flaw: :dropped, column: 4, row: own.row_at(3) }
const usual = Setup { pattern: Pattern(:stockinette), mistakes: [usual_mistake] }

pub view Composer(on.close) {
  var draft = address.own_knitting?.setup() else usual
  live preview = Swatch(@draft)

  fn begin() {
    knitting = own.from_setup(@draft) else return

    // The address wouldn't change for the exercise that's already open.
    if address.own_knitting == knitting { bench.start_over() } else { address.open_own(knitting) }
    on.close()
  }

  fn surprise() {
    address.open_mystery()
    on.close()
  }

  <dialog.Dialog class="composer" aria-label="Set up a swatch" on.close={on.close()}>
    <h2>"What happened to your knitting?"</h2>
    <form on.submit={begin()}>
      <svg
        class="preview"
        viewBox="0 0 {layout.width} {layout.height}"
        role="img"
        aria-label="Preview"
      >
        <Knitting swatch={@preview} spans={yarn.lay_out(@preview)}/>
      </svg>
      <Fields draft={edit @draft}/>
      if practice.warning_for(@draft) is some(warning) {
        <p class="alert warning" role="alert">{warning}</p>
      }
      <footer>
        <button type="button" class="surprise" on.click={surprise()}>"Surprise me"</button>
        <button type="button" on.click={on.close()}>"Cancel"</button>
        <button class="primary">"Rehearse it"</button>
      </footer>
    </form>
  </dialog.Dialog>
}

view Fields(edit draft: Setup) {
  live down = own.rows_down(@draft.mistakes[0].row)
  live number = number_of(@draft.mistakes[0].column, @draft.facing)

  <div class="stack">
    <label>
      "Pattern"
      <select
        value={@draft.pattern.named()}
        on.change={if value is some(named) { @draft.pattern = Pattern(named) }}
      >
        if @draft.pattern.named() is none { <option value="">{@draft.pattern.label()}</option> }
        for choice in Named.all { <option value={choice.name}>{choice.label}</option> }
      </select>
    </label>
    <label>
      "The stitch is"
      <select value={edit @draft.mistakes[0].flaw}>
        for choice in Flaw.all { <option value={choice.name}>{choice.name}</option> }
      </select>
    </label>
    <label>
      "Rows below the needle: {@down}"
      <input
        type="range"
        aria-label="Rows below the needle"
        min="1"
        max={row_count - 2}
        value={@down}
        on.input={@draft.mistakes[0].row = own.row_at(value)}
      />
    </label>
    <label>
      "Stitches from the right: {@number}"
      <input
        type="range"
        aria-label="Stitches from the right"
        dir="rtl"
        min="1"
        max={column_count}
        value={@number}
        on.input={@draft.mistakes[0].column = column_of(value, @draft.facing)}
      />
    </label>
  </div>
}
