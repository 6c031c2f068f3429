// The piece of knitting, and everything that the learner's hands can do to it.
import json { Json }
import ./column { Column, Flaw, Hold, MistakeRow }
import ./pattern { Pattern }
import ./stitch { ColumnIndex, Face, Row, Side, Stitch, column_count }

pub data Mistake { flaw: Flaw, column: ColumnIndex, row: MistakeRow }

// A swatch as it's handed to the learner. Only the first mistake listed for a column is made.
pub data Setup {
  pattern: Pattern,
  mistakes: List<Mistake>,
  facing: Face = :right,
  is_front_only: Bool = false,
}

pub type Move = hook(Side) | release | pull(Row) | twist | pin | needle | turn
pub Move is Json

pub type Refusal =
  | already_there
  | front_only
  | hook_behind
  | at_cast_on
  | not_on_hook
  | strand_in_use

pub type Swatch {
  pub readonly pattern: Pattern,
  pub readonly columns: List<Column>,
  pub readonly facing: Face,
  pub readonly is_front_only: Bool,
  // This matters only while the hook is in a loop, where it turns with the work.
  pub readonly hook_side: Side = :front,
}
  claim @columns.size == column_count
  // There's one hook, and it holds one loop.
  claim every a in 0..column_count {
    every b in 0..a { @columns[a].hold != :hook or @columns[b].hold != :hook }
  }
  // The cast-on can't be undone, so it must never be reversed.
  claim every at, column in @columns { column.stitches[0].kind == @pattern.column(at)[0].kind }

fn Setup.column(self, at: ColumnIndex) -> Column {
  claim result.hold != :hook

  wanted = @pattern.column(at)
  mistake = @mistakes.first_where(it => it.column == at) else return Column(wanted)
  Column.with_mistake(wanted, mistake.flaw, mistake.row)
}

pub fn Swatch.new(setup: Setup) -> Swatch {
  claim result.pattern == setup.pattern and result.facing == setup.facing
  claim result.is_front_only == setup.is_front_only

  // Just the columns that were given a mistake differ from the pattern, or are off the needle.
  claim every at, column in result.columns {
    (column.stitches != setup.pattern.column(at) or column.hold != :needle)
      == setup.mistakes.any(it => it.column == at)
  }

  // Each of those has the mistake that was asked for, in its row, and no other.
  claim every at, column in result.columns {
    if setup.mistakes.first_where(it => it.column == at) is some(mistake) {
      has_only(mistake, column.stitches, setup.pattern.column(at))
    }
  }

  // Every loop is on the needle, unless it was dropped.
  claim every at, column in result.columns {
    is_dropped = setup.mistakes.first_where(it => it.column == at)?.flaw == :dropped
    column.was_dropped == is_dropped
      and column.hold == if is_dropped { Hold.nothing } else { Hold.needle }
  }

  // The learner isn't blamed for anything that happened before they picked it up.
  claim every column in result.columns {
    column.original == column.stitches and column.unraveled == 0
  }

  Swatch {
    pattern: setup.pattern,
    columns: List.filled_by(column_count, at => setup.column(at)),
    facing: setup.facing,
    is_front_only: setup.is_front_only,
  }
}

// A mistake in the row on the needle leaves the rows below it, and every other column, as they'd be
// without it. It may come anywhere in the list of mistakes.
pub proof fn top_row_mistake_spoils_nothing_else(one: Setup, without: Setup, at: ColumnIndex) {
  spec top = stitch.row_count - 1

  require one.mistakes.first_where(it => it.column == at)?.row == top
  require without == Setup { ..one, mistakes: one.mistakes.filter(it => it.column != at) }

  claim every other, column in Swatch(one).columns {
    plain = Swatch(without).columns[other]
    if other == at { column.stitches[..top] == plain.stitches[..top] } else { column == plain }
  }
}

spec fn has_only(mistake: Mistake, chain: [Stitch], wanted: [Stitch]) -> Bool {
  height = if mistake.flaw == :dropped { mistake.row + 1 } else { wanted.size }
  chain.size == height and every row, made in chain {
    made.strand == row
      and made.is_twisted == (row == mistake.row and mistake.flaw == :twisted)
      and (made.kind != wanted[row].kind) == (row == mistake.row and mistake.flaw == :reversed)
  }
}

pub fn Swatch.hooked_column(self) -> ColumnIndex? {
  @columns.find_where(column => column.hold == :hook)
}

// Says why a move can't be made in a column, or gives none if it can. A move that's merely unwise
// is allowed, since seeing what it does is the lesson.
pub fn Swatch.refusal(self, move: Move, at: ColumnIndex) -> Refusal? {
  column = @columns[at]
  match move {
    :hook(side) if column.hold == :hook and side == @hook_side => :already_there
    :hook(:rear) if @is_front_only => :front_only
    :pin if column.hold == :pin => :already_there
    :needle if column.hold == :needle => :already_there
    :release if not column.can_unravel() => :at_cast_on
    :pull(_) | :twist if column.hold != :hook => :not_on_hook
    :pull(_) if @is_front_only and @hook_side == :rear => :hook_behind
    :pull(strand) if column.has_used(strand) => :strand_in_use
    else => none
  }
}

// The claims come in six parts: what's refused, the chosen column's stitches, the other columns,
// what holds each loop, which way the work and the hook face, and what's counted.
pub fn Swatch.make(edit self, move: Move, at: ColumnIndex) {
  spec chosen = old @columns[at]

  // 1. What's refused.

  // A move is refused only if it's impossible, isn't allowed in the lesson, or would change
  // nothing. So the loose strands can be pulled in any order.
  claim fails == match move {
    :hook(side) =>
      (side == :rear and @is_front_only) or (chosen.hold == :hook and side == old @hook_side)
    :release => chosen.stitches.size <= 1
    :pull(strand) => chosen.hold != :hook
      or chosen.stitches.any(it => it.strand == strand)
      or (@is_front_only and old @hook_side == :rear)
    :twist => chosen.hold != :hook
    :pin => chosen.hold == :pin
    :needle => chosen.hold == :needle
    :turn => false
  }

  claim fails == (old @refusal(move, at) is not none)
  claim if fails { identical(self, old self) }

  // 2. The chosen column's stitches. A turn treats every column alike, so it's in part 3.

  // A pull adds one stitch, made of the chosen strand. From the front, it's a knit on the face in
  // view and a purl on the other. From the rear, it's the other way round.
  claim if succeeds and move is :pull(strand) {
    made = @columns[at].live_loop()
    @columns[at].stitches == chosen.stitches + [made]
      and made.strand == strand
      and not made.is_twisted
      and (made.seen_from(@facing) == :knit) == (@hook_side == :front)
      and (made.seen_from(@facing.other()) == :purl) == (@hook_side == :front)
  }

  // So where only the front is allowed, the only way to purl is to knit on the other face.
  claim if succeeds and move is :pull(_) and @is_front_only {
    @columns[at].live_loop().seen_from(@facing) == :knit
  }

  // A release undoes the top stitch, and leaves the rest of the chain as it was.
  claim if succeeds and move == :release {
    @columns[at].stitches + [chosen.live_loop()] == chosen.stitches
  }

  // A twist crosses or opens the legs of the live loop, and changes nothing else in the chain.
  claim if succeeds and move == :twist {
    top = chosen.stitches.size - 1
    turned = Stitch { ..chosen.stitches[top], is_twisted: not chosen.stitches[top].is_twisted }
    @columns[at].stitches == chosen.stitches[..top] + [turned]
  }

  // Moving a loop to the hook, a pin or the needle neither mends nor spoils a stitch.
  claim if move is :hook(_) | :pin | :needle { @columns[at].stitches == chosen.stitches }

  // 3. The other columns.

  // A loose loop runs one row when the work is turned, or another column is released or pulled,
  // unless it's at the cast-on. Nothing else changes the stitches of a column that isn't in hand.
  claim every other, before in old @columns {
    after = @columns[other]
    is_in_hand = other == at and move != :turn
    is_tugged = succeeds and not is_in_hand and move is :turn | :release | :pull(_)
    if is_tugged and before.hold == :nothing and before.stitches.size > 1 {
      after.stitches == before.stitches[..before.stitches.size - 1] and after.ran == before.ran + 1
    } else {
      (is_in_hand or after.stitches == before.stitches) and after.ran == before.ran
    }
  }

  // A secured loop is safe: neither turning nor work in another column can change its column.
  claim every other, before in old @columns {
    if before.is_secured() and (other != at or move == :turn) { identical(@columns[other], before) }
  }

  // 4. What holds each loop.

  // The chosen loop is on what it was moved to, or on nothing after a release.
  claim if succeeds {
    @columns[at].hold == match move {
      :hook(_) | :pull(_) | :twist => Hold.hook
      :pin => Hold.pin
      :needle => Hold.needle
      :release => Hold.nothing
      :turn => chosen.hold
    }
  }

  // Every other loop stays on what held it, unless that was the hook and the hook has left.
  claim every other, before in old @columns {
    is_let_go = succeeds and move is :hook(_) and before.hold == :hook
    if other != at {
      @columns[other].hold == if is_let_go { Hold.nothing } else { before.hold }
    }
  }

  // 5. Which way the work and the hook face.

  claim (@facing != old @facing) == (move == :turn)

  // A hook is on the side that it was put in from, until it turns with the work.
  claim if succeeds and move is :hook(side) {
    @hook_side == side
  } else {
    (@hook_side != old @hook_side) == (move == :turn and @columns.any(it => it.hold == :hook))
  }

  // So until a hook is put in again, nothing changes which stitch it will make on the right side.
  claim if move is not :hook(_) and @columns.any(it => it.hold == :hook) {
    every strand: Row {
      Stitch.hooked(strand, @hook_side, @facing) == old Stitch.hooked(strand, @hook_side, @facing)
    }
  }

  // 6. What's counted.

  // Every stitch that comes undone is counted, once.
  claim every other, before in old @columns {
    after = @columns[other]
    after.unraveled == before.unraveled + max(before.stitches.size - after.stitches.size, 0)
      and after.lowest == min(before.lowest, after.stitches.size)
  }

  // What the repair is judged against never changes.
  claim @pattern == old @pattern and @is_front_only == old @is_front_only
  claim every other, before in old @columns {
    @columns[other].original == before.original
      and @columns[other].was_dropped == before.was_dropped
  }

  if @refusal(move, at) is some(refusal) { fail refusal }
  match move {
    :hook(side) => {
      @columns = @columns.map(without_hook)
      @columns[at].put_on(:hook)
      @hook_side = side
    }
    :release => {
      @tug(except: at)
      @columns[at].release()
    }
    :pull(strand) => {
      @tug(except: at)
      @columns[at].pull_through(Stitch.hooked(strand, @hook_side, @facing))
    }
    :twist => @columns[at].twist()
    :pin => @columns[at].put_on(:pin)
    :needle => @columns[at].put_on(:needle)
    :turn => {
      @tug()
      @facing = @facing.other()
      if @hooked_column() is not none { @hook_side = @hook_side.other() }
    }
  }
}

fn without_hook(column: Column) -> Column {
  var freed = column
  if freed.hold == :hook { freed.put_on(:nothing) }
  freed
}

// Handling the fabric pulls on every column but the one that's in hand.
fn Swatch.tug(edit self, except: ColumnIndex? = none) {
  for at in 0..column_count {
    if at != except { @columns[at].tug() }
  }
}
