import ../rules/pattern { Pattern }

type Press = choose(ColumnIndex) | make(Move) | start_over | take_back | check | keep_working

test "Undo goes back through every swatch that the moves led to" (
  setup: Setup,
  presses: List<Press>,
) {
  var attempt = Attempt(setup, none)
  var trail: List<Swatch> = [attempt.piece]
  attempt.select(0)
  for press in presses {
    match press {
      :choose(at) => attempt.select(at)
      :make(move) => {
        attempt.make(move) catch _ { continue }
        trail.push(attempt.piece)
      }
      :start_over => {
        attempt.start_over()
        if trail.last() != trail[0] { trail.push(trail[0]) }
      }
      :take_back => if attempt.take_back() { _ = trail.pop() }
      :check => _ = attempt.check()
      :keep_working => attempt.keep_working()
    }

    expect attempt.piece == trail.last() and attempt.can_undo() == (trail.size > 1)
  }

  for moves_left, earlier in reverse trail {
    expect attempt.piece == earlier
    expect attempt.take_back() == (moves_left > 0)
  }
}

test "Undo reaches back to the start, even after a thousand moves" {
  var attempt = Attempt(Setup { pattern: Pattern(:rib), mistakes: [] }, none)
  for _ in 0..1001 { attempt.make(:turn) }
  var taken_back = 0
  while attempt.take_back() { taken_back += 1 }
  expect (taken_back, attempt.piece.facing) == (1001, :right)
}
