import site
import widgets/tooltips
import ./address
import ./bench
import ./coaching { Coach }
import ./course/lessons
import ./debrief { Debrief }
import ./keys
import ./masthead { Masthead }
import ./reading { Reading }
import ./stage { Commentary, Stage }
import ./toolbox { Toolbox }

const config = site.Config { base: "./" }

view Page() {
  <div class="page" on.keydown={keys.press(event)}>
    <Masthead/>
    <main class="bench">
      <Brief/>
      <div class="mat"><Stage/><Commentary/></div>
      <div class="beside">
        if bench.is_debriefing { <Debrief/> } else { <Coach/><Toolbox/><Reading/> }
      </div>
    </main>
    <tooltips.Tooltips/>
  </div>
}

view Brief() {
  <section class="brief">
    <h2>
      {address.exercise.title}
      <small>" Lesson {address.lesson} of {lessons.count}"</small>
    </h2>
    <p>{address.exercise.brief}</p>
  </section>
}
