import random
import ./column { Flaw }
import ./helpers { botched, careless_repair, make_unless_refused, middle, worked }
import ./pattern { Named, Pattern }
import ./stitch { Face }
import ./swatch { Mistake, Setup }
import ./verdict

// Takes the coach's advice until there's no more, and returns the moves.
fn follow(edit swatch: Swatch) -> List<Move> {
  var moves = List<Move>()
  while advise(swatch) is some(advice) {
    swatch.make(advice.move, advice.at)
    moves.push(advice.move)
    if moves.size > 400 { panic("the coach is going round in circles") }
  }

  moves
}

test "a twisted stitch is turned on the hook, and isn't undone" {
  var swatch = worked(:garter, :twisted, 7, [])
  expect follow(edit swatch)
    == [:release, :release, :hook(:front), :twist, :pull(8), :hook(:rear), :pull(9), :needle]
}

test "the coach mends every single mistake without waste" {
  mistake = Mistake { flaw: each(Flaw.all), column: middle, row: each(1..=9) }
  var swatch = Swatch(Setup {
    pattern: Pattern(each(Named.all)),
    mistakes: [mistake],
    facing: each(Face.all),
    is_front_only: each(false, true),
  })

  expect not verdict.passes(swatch)
  _ = follow(edit swatch)
  expect verdict.passes(swatch) and unraveling.total_unnecessary(swatch) == 0
}

test "the coach mends several mistakes without waste" (setup: Setup) {
  var swatch = Swatch(setup)
  _ = follow(edit swatch)
  expect verdict.passes(swatch) and unraveling.total_unnecessary(swatch) == 0
}

test "the coach gets out of any mess, and lets nothing run" (
  setup: Setup,
  mess: List<(ColumnIndex, List<Move>)>,
) {
  var swatch = Swatch(setup)
  for (at, moves) in mess {
    for move in moves { make_unless_refused(edit swatch, move, at) }
  }

  ran_before = swatch.columns.sum(column => column.ran)
  _ = follow(edit swatch)
  expect verdict.passes(swatch)
  expect swatch.columns.sum(column => column.ran) == ran_before
}

// Generated moves seldom get as far as a skipped or swapped strand.
test "the coach mends a swatch whose every column is botched, undoing no more than it must" (
  pattern: Pattern,
  facing: Face,
  seed: Int,
) {
  var swatch = botched(pattern, facing, seed)
  unsound = List.filled_by(column_count, at => {
    chain = swatch.columns[at].stitches
    chain.size - unraveling.sound_height(chain, pattern.column(at))
  })

  undone_before = swatch.columns.sum(column => column.unraveled)
  _ = follow(edit swatch)
  expect verdict.passes(swatch)
  expect swatch.columns.sum(column => column.unraveled) == undone_before + unsound.sum()
}

test "where only the front is allowed, the coach reaches a pass from any start that's three moves on" {
  set_time_limit(120s)
  moves: List<Move> = [:hook(:front), :turn, :pull(5), :pull(6), :twist, :release, :pin, :needle]
  mistake = Mistake { flaw: :dropped, column: middle, row: 4 }
  var swatch = Swatch(Setup { pattern: Pattern(:garter), mistakes: [mistake], is_front_only: true })
  swatch.make(:hook(:front), middle)
  for _ in 0..3 {
    move = each(moves)
    make_unless_refused(edit swatch, move, middle)
  }

  _ = follow(edit swatch)
  expect verdict.passes(swatch)
}

test "where only the front is allowed, the coach gets out of a long mess in several columns" (
  pattern: Pattern,
  seed: Int,
) {
  var swatch = Swatch(Setup { pattern, mistakes: [], is_front_only: true }), rng = random.new(seed)
  for at in rng.sample(List.filled_by(column_count, at => at), 3) {
    for careless in careless_repair(swatch, at, edit rng) {
      // A purl is made by turning the work.
      moves: List<Move> = if careless == :hook(:rear) {
        [:hook(:front), :turn, :hook(:front)]
      } else {
        [careless]
      }

      for move in moves { make_unless_refused(edit swatch, move, at) }
    }
  }

  if rng.below(2) == 0 { swatch.make(:turn, 0) }
  _ = follow(edit swatch)
  expect verdict.passes(swatch)
}
