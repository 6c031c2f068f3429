// Works out the steps for mending real knitting, in the terms of someone who's holding it.
import ./stitch { Kind, Row, Side, StitchNumber, column_count, column_of, row_count }
import ./swatch { Mistake, Setup }

// None of these turns the work. A strand is numbered from the lowest, as in "1 of 4", and its kind
// is as it looks from the side that's facing.
pub type Action =
  | pin
  | release(rows: Int)
  | hook(Side)
  | twist
  | pull(number: Int, count: Int, kind: Kind)
  | needle

pub data Direction { stitch: StitchNumber, action: Action }

pub fn of(setup: Setup) -> List<Direction> {
  var directions = List<Direction>()
  for stitch in 1..=column_count {
    if mistake_in(setup, stitch)?.flaw == :dropped {
      directions.push(Direction { stitch, action: :pin })
    }
  }

  for stitch in 1..=column_count {
    if mistake_in(setup, stitch) is some(mistake) {
      add_mending(edit directions, setup, stitch, mistake)
    }
  }

  directions
}

fn mistake_in(setup: Setup, stitch: StitchNumber) -> Mistake? {
  setup.mistakes.first_where(it => it.column == column_of(stitch, setup.facing))
}

fn add_mending(
  edit directions: List<Direction>,
  setup: Setup,
  stitch: StitchNumber,
  mistake: Mistake,
) {
  // A reversed stitch has to come out. A dropped or twisted one is the loop to start from.
  first: Row = if mistake.flaw == :reversed { mistake.row } else { mistake.row + 1 }
  count = row_count - first
  if mistake.flaw != :dropped {
    directions.push(Direction { stitch, action: :release(count) })
  }

  wanted = setup.pattern.column(mistake.column)
  for row in first..row_count {
    kind = wanted[row].seen_from(setup.facing)
    if row == first or wanted[row].kind != wanted[row - 1].kind {
      directions.push(Direction {
        stitch,
        action: :hook(if kind == :knit { :front } else { :rear }),
      })
    }

    if row == first and mistake.flaw == :twisted {
      directions.push(Direction { stitch, action: :twist })
    }

    directions.push(Direction { stitch, action: :pull(row - first + 1, count, kind) })
  }

  directions.push(Direction { stitch, action: :needle })
}
