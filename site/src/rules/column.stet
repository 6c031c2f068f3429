// One column of the swatch. It's a chain in which each stitch is drawn through the one below, and
// whose top stitch is the live loop. A row that has no stitch in the chain lies as a loose strand.
import ./stitch { Row, Stitch, row_count }

// What the live loop is on.
pub type Hold = needle | pin | hook | nothing

pub type Flaw = dropped | twisted | reversed

// A mistake lies above the cast-on, and may be in the row on the needle.
pub type MistakeRow = Int where 1 <= it < row_count

pub type Column {
  pub readonly stitches: List<Stitch>,
  pub readonly hold: Hold,
  // The chain as the learner found it, and whether its loop was off the needle then.
  pub readonly original: List<Stitch>,
  pub readonly was_dropped: Bool = false,
  // The fewest stitches that the chain has had since then.
  pub readonly lowest: Int,
  // How many times a stitch has come undone, and how many of those were a loose loop running.
  pub readonly unraveled: Int = 0,
  pub readonly ran: Int = 0,
}
  // A row has one strand, so it can't make two stitches.
  claim every upper in 0..@stitches.size {
    every lower in 0..upper { @stitches[lower].strand != @stitches[upper].strand }
  }
  // Every chain starts at the cast-on.
  claim @stitches.size >= 1 and @stitches[0].strand == 0
  claim 1 <= @lowest <= @stitches.size and @lowest <= @original.size
  claim @unraveled >= @original.size - @lowest and 0 <= @ran <= @unraveled
  // A stitch can only be changed by unraveling down to it. As the live loop it can be twisted, but
  // to change anything else it has to come out.
  claim every i in 0..@lowest - 1 { @stitches[i] == @original[i] }
  claim @stitches[@lowest - 1].untwisted() == @original[@lowest - 1].untwisted()

// A column that was knitted as the pattern asks, with a stitch for each row in turn.
pub fn Column.new(wanted: [Stitch]) -> Column {
  proved require is_whole(wanted)
  claim result.stitches == wanted and result.hold == :needle

  Column { stitches: wanted, hold: :needle, original: wanted, lowest: wanted.size }
}

pub fn Column.with_mistake(wanted: [Stitch], flaw: Flaw, row: MistakeRow) -> Column {
  proved require is_whole(wanted)
  claim result.hold == if flaw == :dropped { Hold.nothing } else { Hold.needle }

  // A loop that has only just slid off is the one mistake that leaves every stitch as it should be.
  claim (result.stitches == wanted) == (flaw == :dropped and row == row_count - 1)

  var stitches: List<Stitch> = wanted
  match flaw {
    :dropped => stitches.truncate(row + 1)
    :twisted => stitches[row].is_twisted = true
    :reversed => stitches[row].kind = wanted[row].kind.opposite()
  }

  was_dropped = flaw == :dropped
  hold: Hold = if was_dropped { :nothing } else { :needle }
  Column { stitches, hold, original: stitches, was_dropped, lowest: stitches.size }
}

spec fn is_whole(stitches: [Stitch]) -> Bool {
  stitches.size == row_count
    and every row, stitch in stitches { stitch.strand == row and not stitch.is_twisted }
}

pub fn Column.live_loop(self) -> Stitch { @stitches[@stitches.size - 1] }

// A hook has an open end, so a loop that's left on one isn't secure.
pub fn Column.is_secured(self) -> Bool { @hold is :needle | :pin }

pub fn Column.has_used(self, strand: Int) -> Bool {
  @stitches.any(stitch => stitch.strand == strand)
}

// The rows that lie loose, lowest first.
pub fn Column.loose_strands(self) -> List<Row> {
  claim every row in 0..row_count { result.has(row) == not @has_used(row) }

  stitch.rows_where(row => not @has_used(row))
}

// The cast-on can't be unraveled from above.
pub fn Column.can_unravel(self) -> Bool { @stitches.size > 1 }

pub fn Column.put_on(edit self, hold: Hold) { @hold = hold }

// Undoes the top stitch, which leaves its strand loose and nothing holding the loop below.
pub fn Column.release(edit self) {
  proved require @can_unravel()
  claim @stitches + [old @live_loop()] == old @stitches and @hold == :nothing
  claim @unraveled == old @unraveled + 1

  @stitches.truncate(@stitches.size - 1)
  @hold = :nothing
  @lowest = min(@lowest, @stitches.size)
  @unraveled += 1
}

// When the fabric is tugged, a loop that nothing holds runs down a row.
pub fn Column.tug(edit self) {
  if @hold == :nothing and @can_unravel() {
    @release()
    @ran += 1
  }
}

pub fn Column.pull_through(edit self, made: Stitch) {
  proved require not @has_used(made.strand)

  @stitches.push(made)
}

pub fn Column.twist(edit self) {
  top = @stitches.size - 1
  @stitches[top].is_twisted = not @stitches[top].is_twisted
}
