// Sets the repair beside its pattern, and says what's wrong and what was wasted.
import icons { Icon }
import ./address
import ./bench
import ./chart { PatternChart, RepairChart }
import ./course/lessons
import ./rules/stitch { column_count, row_count }
import ./rules/unraveling
import ./rules/verdict
import ./words/findings

pub view Debrief() {
  live has_passed = verdict.passes(bench.piece)

  <section class="debrief" class.passed={@has_passed}>
    <h3 tabindex="-1" autofocus>
      <Icon name={if @has_passed { icons.badge_check } else { icons.search }}/>
      {headline(@has_passed, unraveling.total_unnecessary(bench.piece))}
    </h3>
    <div class="charts">
      <figure>
        <figcaption>"The pattern"</figcaption><PatternChart pattern={bench.piece.pattern}/>
      </figure>
      <figure>
        <figcaption>"Your repair, right side"</figcaption><RepairChart swatch={bench.piece}/>
      </figure>
    </div>
    <Figures/>
    <Findings/>
    if @has_passed {
      <p class="tip"><b>"With real yarn. "</b>{address.exercise.tip}</p>
    }
    <Onward has_passed={@has_passed}/>
  </section>
}

table headline(has_passed: Bool, wasted: Int) -> Str {
  false | _ => "Not mended yet"
  true  | 0 => "Mended, without a stitch wasted"
  true  | _ => "Mended, the long way round"
}

view Figures() {
  live columns = bench.piece.columns
  live needed = unraveling.of_each_column(bench.piece).sum(it => it.needed)

  <dl class="figures">
    <div>
      <dt>"Stitches matching"</dt>
      <dd>
        "{verdict.matching_count(bench.piece)} " <small>"of {row_count * column_count}"</small>
      </dd>
    </div>
    <div>
      <dt>"Loops secured"</dt>
      <dd>"{@columns.count(it => it.is_secured())} " <small>"of {column_count}"</small></dd>
    </div>
    <div>
      <dt>"Stitches undone"</dt>
      <dd>"{@columns.sum(it => it.unraveled)} " <small>"({@needed} needed)"</small></dd>
    </div>
  </dl>
}

view Findings() {
  live found = findings.of(bench.piece)

  if @found.is_empty() { return }
  <ul class="findings">
    for finding in @found key finding.title {
      <li class.fault={finding.is_fault}><b>{finding.title}</b><span>{finding.detail}</span></li>
    }
  </ul>
}

view Onward(has_passed: Bool) {
  <footer>
    <button on.click={bench.start_over()}>"Start over"</button>
    <button class.primary={not has_passed} on.click={bench.keep_working()}>"Keep working"</button>
    if has_passed { <NextExercise/> }
  </footer>
}

view NextExercise() {
  if address.lesson is some(number) and number < lessons.count {
    <a class="button primary" href={address.of_lesson(number + 1)}>"Next lesson"</a>
  } else {
    <button class="primary" on.click={address.open_mystery()}>"Surprise me"</button>
  }
}
