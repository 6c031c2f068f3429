import random

test "the same mistakes make the same knitting, in any order" (knitting: OwnKnitting, seed: Int) {
  var setup = knitting.setup(), rng = random.new(seed)
  rng.shuffle(edit setup.mistakes)
  expect from_setup(setup) == knitting
}

test "there has to be a mistake, and a column can't have two" (knitting: OwnKnitting, slip: Slip) {
  setup = knitting.setup()
  second = Mistake { flaw: slip.flaw, column: setup.mistakes[0].column, row: slip.row }
  expect from_setup(Setup { ..setup, mistakes: setup.mistakes + [second] }) is none
  expect from_setup(Setup { ..setup, mistakes: [] }) is none
}
