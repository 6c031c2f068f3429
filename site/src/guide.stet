// A field guide to stitches. Each picture is a close-up of a real swatch.
import widgets/dialog
import widgets/shortcuts
import ./keys
import ./picture/fabric
import ./picture/layout
import ./picture/yarn { Span }
import ./rules/column { Flaw }
import ./rules/pattern { Pattern }
import ./rules/stitch { Row }
import ./rules/swatch { Mistake, Setup, Swatch }

const middle_column = 4
const middle_row = 5

pub view Guide(on.close) {
  <dialog.Dialog class="guide" aria-label="Guide" on.close={on.close()}>
    <header>
      <h2>"Reading your knitting"</h2>
      <button on.click={on.close()}>"Close"</button>
    </header>
    <div class="specimens">
      <Specimen name="Knit" spans={close_up(none)}>
        "It’s a V. On the other face, the same stitch is a purl."
      </Specimen>
      <Specimen name="Purl" spans={close_up(:reversed)}>
        "It’s a bump. Where the pattern asks for the other kind, a stitch is reversed."
      </Specimen>
      <Specimen name="Twisted" spans={close_up(:twisted)}>
        "Its legs cross at the base, which makes the V an X."
      </Specimen>
      <Specimen name="Dropped" spans={close_up(:dropped)}>
        "A live loop hangs below a ladder, with one strand for each row."
      </Specimen>
      <Specimen name="Skipped strand" spans={close_up(:dropped, pulled: [6, 7, 8])}>
        "A bar floats across a stitch that has stretched over two rows."
      </Specimen>
      <Specimen name="Out of order" spans={close_up(:dropped, pulled: [6, 5, 7, 8])}>
        "Two rows have traded places, and the column puckers."
      </Specimen>
    </div>
    <h3>"Shortcuts"</h3>
    <p>
      "On the swatch, drag the live loop down to unravel, and click a strand to pull it through the "
      "loop on the hook. The keys 2 to 9 pull those rows, and 0 pulls row 10."
    </p>
    <shortcuts.Sheet commands={keys.named}/>
  </dialog.Dialog>
}

view Specimen(name: Str, spans: [Span], children: view()) {
  <figure>
    <svg
      viewBox="{layout.width / 2.0 - 110.0} {layout.row_y(middle_row) - 76.0} 220 164"
      aria-hidden="true"
    >
      <fabric.Layers spans={spans}/>
    </svg>
    <figcaption><b>"{name}. "</b>children()</figcaption>
  </figure>
}

// The yarn round the middle of some stockinette, which may have a flaw and a botched repair.
fn close_up(flaw: Flaw?, pulled: [Row] = []) -> List<Span> {
  var mistakes = List<Mistake>()
  if flaw is some(made) {
    row = if made == :dropped { middle_row - 1 } else { middle_row }
    mistakes.push(Mistake { flaw: made, column: middle_column, row })
  }

  var sample = Swatch(Setup { pattern: Pattern(:stockinette), mistakes })
  hook_up(edit sample, pulled) catch _ { panic("a specimen's strands should be loose") }
  yarn.lay_out(sample)
    .filter(span => (span.column - middle_column).abs() <= 2 and (span.row - middle_row).abs() <= 2)
}

fn hook_up(edit sample: Swatch, rows: [Row]) {
  if not rows.is_empty() { sample.make(:hook(:front), middle_column) }
  for row in rows { sample.make(:pull(row), middle_column) }
}
