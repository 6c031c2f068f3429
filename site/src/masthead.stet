// The page's title, and the ways to choose an exercise.
import icons { Icon }
import ./address
import ./composer { Composer }
import ./course/lessons
import ./guide { Guide }
import ./progress

pub view Masthead() {
  var is_composing = false
  var shows_guide = false

  <header>
    <h1>"Rescuing a Knitting Mistake"</h1>
    <nav aria-label="Lessons">
      <span class="muted" aria-hidden="true">"Lessons"</span>
      for number in 1..=lessons.count { <LessonLink number={number}/> }
    </nav>
    <div class="more">
      <button on.click={@is_composing = true}>
        <Icon name={icons.volleyball}/>"Your own mistake"
      </button>
      <button on.click={@shows_guide = true}><Icon name={icons.book_open}/>"Guide"</button>
    </div>
  </header>
  if @shows_guide { <Guide on.close={@shows_guide = false}/> }
  if @is_composing { <Composer on.close={@is_composing = false}/> }
}

view LessonLink(number: lessons.Number) {
  live title = lessons.numbered(number).title
  live is_done = progress.has_passed(number)

  <a
    class="lesson dye-{number + 1}"
    class.done={@is_done}
    href={address.of_lesson(number)}
    aria-label="Lesson {number}: {@title}{if @is_done { ", passed" } else { "" }}"
    aria-current={if address.lesson == number { "page" }}
    data-tip={@title}
  >
    "{number}"
    if @is_done { <span class="tick"><Icon name={icons.check}/></span> }
  </a>
}
