// Says what the open exercise is about.
import browser { window }
import widgets/toasts
import ./address
import ./course/lessons
import ./steps_dialog

pub view Brief() {
  <section class="brief">
    if address.is_damaged {
      <p class="alert warning" role="alert">"That link couldn’t be read, so here’s lesson 1."</p>
    }
    <h2>{address.exercise.title}</h2>
    if address.lesson is some(number) {
      <small>"Lesson {number} of {lessons.count}"</small>
    } else {
      <div class="offers">
        <steps_dialog.Offer/>
        <button class="small" on.click={copy_link()}>"Copy a link to this"</button>
      </div>
    }
    <p>{address.exercise.brief}</p>
    if address.exercise.warning is some(warning) { <p class="alert warning">{warning}</p> }
  </section>
}

action copy_link() {
  skip if running

  if await Clipboard.write("{window.origin}{address.to_share()}") {
    toasts.show("Copied. The link opens this swatch with nothing mended.", kind: :success)
  } else {
    toasts.show("This browser wouldn’t copy it. The address bar has the same link.", kind: :error)
  }
}
