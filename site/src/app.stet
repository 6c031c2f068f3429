import site
import ./reading { Reading }
import ./stage { Commentary, Stage }
import ./toolbox { Toolbox }

const config = site.Config { base: "./" }

view Page() {
  <div class="page">
    <header class="masthead"><h1>"Rescuing a Knitting Mistake"</h1></header>
    <main class="bench">
      <div class="mat"><Stage/><Commentary/></div>
      <div class="beside"><Toolbox/><Reading/></div>
    </main>
  </div>
}
