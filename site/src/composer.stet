// A form in which to copy a mistake from one's own knitting.
import widgets/dialog
import ./address
import ./bench
import ./course/practice { OwnMistake }
import ./picture/knitting { Knitting }
import ./picture/layout
import ./picture/yarn
import ./rules/column { Flaw }
import ./rules/pattern { first_five }
import ./rules/stitch { column_count, row_count }
import ./rules/swatch { Swatch }

const usual = OwnMistake { pattern: :stockinette, flaw: :dropped, column: 5, rows_down: 3 }

pub view Composer(on.close) {
  var draft = address.own_mistake else usual
  live rehearsal = practice.own(@draft)
  live preview = Swatch(@rehearsal.setup)

  fn begin() {
    // The address wouldn't change for the exercise that's already open.
    if address.own_mistake == @draft { bench.start_over() } else { address.open_own(@draft) }
    on.close()
  }

  fn surprise() {
    address.open_mystery()
    on.close()
  }

  <dialog.Dialog class="composer" aria-label="Set up a swatch" on.close={on.close()}>
    <h2>"What happened to your knitting?"</h2>
    <form on.submit={begin()}>
      <svg
        class="preview"
        viewBox="0 0 {layout.width} {layout.height}"
        role="img"
        aria-label="Preview"
      >
        <Knitting swatch={@preview} spans={yarn.lay_out(@preview)}/>
      </svg>
      <Fields draft={edit @draft}/>
      if @rehearsal.warning is some(warning) {
        <p class="alert warning" role="alert">{warning}</p>
      }
      <footer>
        <button type="button" class="surprise" on.click={surprise()}>"Surprise me"</button>
        <button type="button" on.click={on.close()}>"Cancel"</button>
        <button class="primary">"Rehearse it"</button>
      </footer>
    </form>
  </dialog.Dialog>
}

view Fields(edit draft: OwnMistake) {
  <div class="stack">
    <label>
      "Pattern"
      <select value={edit @draft.pattern}>
        for choice in first_five { <option value={choice.name}>{choice.label}</option> }
      </select>
    </label>
    <label>
      "The stitch is"
      <select value={edit @draft.flaw}>
        for choice in Flaw.all { <option value={choice.name}>{choice.name}</option> }
      </select>
    </label>
    <label>
      "Rows below the needle: {@draft.rows_down}"
      <input
        type="range"
        aria-label="Rows below the needle"
        min="1"
        max={row_count - 2}
        value={edit @draft.rows_down}
      />
    </label>
    <label>
      "Stitches from the right: {@draft.column}"
      <input
        type="range"
        aria-label="Stitches from the right"
        dir="rtl"
        min="1"
        max={column_count}
        value={edit @draft.column}
      />
    </label>
  </div>
}
