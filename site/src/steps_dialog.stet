// Shows the steps for one's needles. They're for the knitting as it was described, so this doesn't
// look at the repair that's on the bench.
import icons { Icon }
import widgets/dialog
import widgets/toasts
import ./address
import ./course/own { OwnKnitting }
import ./words/steps_text

var is_open = false

// The steps close when other knitting is opened, and other knitting always has another name.
task follow_the_address {
  restart on address.exercise_name

  @is_open = false
}

pub view Offer() {
  if address.own_knitting is none { return }
  <button class="small" on.click={@is_open = true}>{steps_text.title}</button>
}

pub view StepsDialog() {
  if @is_open and address.own_knitting is some(knitting) {
    <Contents knitting={knitting} on.close={@is_open = false}/>
  }
}

view Contents(knitting: OwnKnitting, on.close) {
  live words = steps_text.of(knitting)

  <dialog.Dialog class="steps-dialog" aria-label={steps_text.title} on.close={on.close()}>
    <header>
      <h2>{steps_text.title}</h2>
      <div class="buttons">
        <button on.click={copy_steps(@words.to_copy())}>
          <Icon name={icons.clipboard_copy}/>"Copy"
        </button>
        <button on.click={Window.print()}><Icon name={icons.printer}/>"Print"</button>
        <button on.click={on.close()}>"Close"</button>
      </div>
    </header>
    <p>{@words.introduction}</p>
    if @words.warning is some(warning) { <p class="alert warning">{warning}</p> }
    <ol>
      for place, sentence in @words.sentences key place { <li>{sentence}</li> }
    </ol>
  </dialog.Dialog>
}

action copy_steps(text: Text) {
  skip if running

  if await Clipboard.write(text) {
    toasts.show("Copied the steps.", kind: :success)
  } else {
    toasts.show(
      "This browser wouldn’t copy them. You can select them, or print them.",
      kind: :error,
    )
  }
}
