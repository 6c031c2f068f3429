import ./column { Flaw }
import ./pattern { Named, Pattern }
import ./stitch { ColumnIndex, Face }
import ./swatch { Mistake }

// Does what a knitter would, knowing only the steps and what's in front of them. A move that's
// refused fails the test.
fn knit_along(edit swatch: Swatch, step: Step) {
  at = if swatch.facing == :right { step.stitch - 1 } else { 9 - step.stitch }
  match step.action {
    :pin => swatch.make(:pin, at)
    :release(rows) => for _ in 0..rows { swatch.make(:release, at) }
    :hook(side) => swatch.make(:hook(side), at)
    :twist => swatch.make(:twist, at)
    :pull(number, count, kind) => {
      loose = swatch.columns[at].loose_strands()
      expect loose.size == count - number + 1
      swatch.make(:pull(loose[0]), at)
      expect swatch.columns[at].live_loop().seen_from(swatch.facing) == kind
    }
    :needle => swatch.make(:needle, at)
  }
}

fn expect_mended(setup: Setup) {
  var swatch = Swatch(setup)
  for step in of(setup) { knit_along(edit swatch, step) }
  expect verdict.passes(swatch) and unraveling.total_unnecessary(swatch) == 0
  expect swatch.columns.all(it => it.ran == 0 and it.hold == :needle)
}

test "the steps mend any knitting, with no run and no waste" (setup: Setup) {
  expect_mended(Setup { ..setup, is_front_only: false })
}

test "the steps mend nine mistakes of every kind and depth, on either side" {
  (row, first_flaw) = (each(1..=9), each(0..3))
  mistakes = List.filled_by(column_count, column => Mistake {
    flaw: Flaw.all[(first_flaw + column) % 3],
    column,
    row,
  })

  expect_mended(Setup { pattern: Pattern(each(Named.all)), mistakes, facing: each(Face.all) })
}

test "the dropped loops are pinned first, and then each stitch is mended from right to left" (
  setup: Setup,
) {
  steps = of(Setup { ..setup, is_front_only: false })
  pins = steps.filter(it => it.action == :pin).map(it => it.stitch)
  rest = steps[pins.size..]
  expect pins.size == Swatch(setup).columns.count(it => it.hold == :nothing)
  expect pins == pins.sorted() and rest.all(it => it.action != :pin)
  expect rest == rest.sorted_by(it => it.stitch)
}

test "each stitch's strands count from 1, and the hook goes in only for the next of them" (
  setup: Setup,
) {
  for stitch in 1..=column_count {
    // A twisted stitch on the needle is hooked with no strand to pull. The next test has its steps.
    mistake = setup.mistakes.first_where(it => it.column == column_of(stitch, setup.facing))
    if mistake is some(it) and it.flaw == :twisted and it.row == 9 { continue }

    actions = of(Setup { ..setup, is_front_only: false })
      .filter(it => it.stitch == stitch and it.action != :twist)
      .map(it => it.action)
    var pulled = 0
    for place, action in actions {
      if action is :hook(_) { expect actions[place + 1] is :pull(_, _, _) }
      if action is :release(rows) { expect rows > 0 }
      if action is :pull(number, _, _) {
        pulled += 1
        expect number == pulled
      }
    }
  }
}

test "a twisted stitch on the needle is only hooked, twisted and put back" (
  pattern: Pattern,
  facing: Face,
  column: ColumnIndex,
) {
  setup = Setup { pattern, facing, mistakes: [Mistake { flaw: :twisted, column, row: 9 }] }
  expect of(setup).map(it => it.action) == [:hook(:front), :twist, :needle]
}

test "a loop that's just off the needle is pinned first, and put back in its turn" {
  mistakes: List<Mistake> = [
    Mistake { flaw: :reversed, column: 1, row: 9 },
    Mistake { flaw: :dropped, column: 4, row: 9 },
  ]
  expect of(Setup { pattern: Pattern(:stockinette), mistakes }).map(it => (it.stitch, it.action))
    == [
      (5, :pin),
      (2, :release(1)),
      (2, :hook(:front)),
      (2, :pull(1, 1, :knit)),
      (2, :needle),
      (5, :needle),
    ]
}
