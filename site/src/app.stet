import site
import widgets/toasts
import widgets/tooltips
import ./bench
import ./brief { Brief }
import ./coaching { Coach }
import ./course/attempt { Attempt }
import ./debrief { Debrief }
import ./keys
import ./masthead { Masthead }
import ./progress
import ./reading { Reading }
import ./stage { Commentary, Stage }
import ./steps_dialog { StepsDialog }
import ./toolbox { Toolbox }
import ./visits { BrowserVisits, Visits }
import ./workbag

with Visits = BrowserVisits {}

const config = site.Config { base: "./" }

// No handler ticks a lesson unless it has just checked the repair, and that lesson earned it.
claim before progress.record_pass(lesson) {
  any Attempt.check returned earned { earned == lesson }
}

// The ticks change in no other way, since `keep` claims to write only its own key.
claim never uses Storage.set except [progress.record_pass, workbag.keep]

// The history changes only in these three, each of which claims that it then saves it.
claim never uses Attempt.make except [bench.make]
claim never uses Attempt.take_back except [bench.take_back]
claim never uses Attempt.start_over except [bench.start_over]

// No handler throws the learner's work away by putting a new attempt in its place.
claim never uses Attempt.new except [bench.open_exercise]

view Page() {
  <div class="page" on.keydown={keys.press(event)}>
    <Masthead/>
    <main class="bench">
      <Brief/>
      <div class="mat"><Stage/><Commentary/></div>
      <div class="beside" tabindex="-1">
        if bench.is_debriefing { <Debrief/> } else { <Coach/><Toolbox/><Reading/> }
      </div>
    </main>
    <toasts.ToastList/>
    <tooltips.Tooltips/>
    <StepsDialog/>
  </div>
}
