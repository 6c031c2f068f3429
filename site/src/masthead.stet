// The page's title, and the ways to choose an exercise.
import ./address
import ./course/lessons

pub view Masthead() {
  <header>
    <h1>"Rescuing a Knitting Mistake"</h1>
    <nav aria-label="Lessons">
      <span class="muted wide-only" aria-hidden="true">"Lessons"</span>
      for number in 1..=lessons.count { <LessonLink number={number}/> }
    </nav>
  </header>
}

view LessonLink(number: lessons.Number) {
  live title = lessons.numbered(number).title

  <a
    class="lesson dye-{number + 1}"
    href={address.of_lesson(number)}
    aria-label="Lesson {number}: {@title}"
    aria-current={if address.lesson == number { "page" }}
    data-tip={@title}
  >
    "{number}"
  </a>
}
