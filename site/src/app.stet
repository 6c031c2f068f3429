import site
import ./stage { Stage }

const config = site.Config { base: "./" }

view Page() {
  <div class="page">
    <header class="masthead"><h1>"Rescuing a Knitting Mistake"</h1></header>
    <main class="bench">
      <div class="mat"><Stage/></div>
    </main>
  </div>
}
