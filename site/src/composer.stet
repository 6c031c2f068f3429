// A form in which to copy one's own knitting.
import widgets/dialog
import ./address
import ./bench
import ./chart_editor { ChartEditor }
import ./course/own { OwnKnitting }
import ./course/practice
import ./mistake_list { MistakeList }
import ./picture/knitting { Knitting }
import ./picture/layout
import ./picture/yarn
import ./rules/pattern { Named, Pattern }
import ./rules/stitch { Face, number_of }
import ./rules/swatch { Setup, Swatch }

const usual = Setup { pattern: Pattern(:stockinette), mistakes: [mistake_list.usual_in(4)] }

// The form lists the mistakes from the knitter's right.
fn to_edit(knitting: OwnKnitting) -> Setup {
  var setup = knitting.setup()
  setup.mistakes.sort_by(it => number_of(it.column, knitting.facing))
  setup
}

pub view Composer(on.close) {
  var draft = address.own_knitting.map(to_edit) else usual
  live described = own.from_setup(@draft)
  live preview = Swatch(@draft)

  fn begin() {
    knitting = @described else return

    // The address wouldn't change for the exercise that's already open.
    if address.own_knitting == knitting { bench.start_over() } else { address.open_own(knitting) }
    on.close()
  }

  fn surprise() {
    address.open_mystery()
    on.close()
  }

  // This kind of dialog ignores a press outside. It's still a form, and not an alert.
  <dialog.AlertDialog
    role="dialog"
    class="composer"
    aria-label="Set up a swatch"
    on.close={on.close()}
  >
    <h2>"What happened to your knitting?"</h2>
    <form on.submit={begin()}>
      <div class="stack">
        <PatternChoice pattern={edit @draft.pattern}/>
        <ChartEditor pattern={edit @draft.pattern}/>
      </div>
      <div class="stack">
        <SideChoice facing={edit @draft.facing}/>
        <svg
          class="preview"
          viewBox="0 0 {layout.width} {layout.height}"
          role="img"
          aria-label="Preview"
        >
          <Knitting swatch={@preview} spans={yarn.lay_out(@preview)}/>
        </svg>
      </div>
      <MistakeList mistakes={edit @draft.mistakes} facing={@draft.facing}/>
      if practice.warning_for(@draft) is some(warning) {
        <p class="alert warning" role="alert">{warning}</p>
      }
      <footer>
        <button type="button" class="surprise" on.click={surprise()}>"Surprise me"</button>
        <button type="button" on.click={on.close()}>"Cancel"</button>
        <button class="primary" disabled={@described is none}>"Rehearse it"</button>
      </footer>
    </form>
  </dialog.AlertDialog>
}

view PatternChoice(edit pattern: Pattern) {
  live named = @pattern.named()

  <label class="pattern-choice">
    "Pattern"
    <select value={@named} on.change={if value is some(chosen) { @pattern = Pattern(chosen) }}>
      if @named is none { <option value="">{@pattern.label()}</option> }
      for choice in Named.all { <option value={choice.name}>{choice.label}</option> }
    </select>
  </label>
}

view SideChoice(edit facing: Face) {
  <label>
    "Facing me"
    <select value={edit @facing}>
      for choice in Face.all { <option value={choice.name}>"The {choice.label}"</option> }
    </select>
  </label>
}
