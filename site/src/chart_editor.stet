// A chart whose squares can be pressed. It's laid out as chart.stet's are, with each row's number
// at its right and each column's below it.
import widgets/list_keys
import ./rules/pattern { Pattern, Squares }
import ./rules/stitch { column_count, row_count }

pub view ChartEditor(edit pattern: Pattern) {
  // Tab stops at just this button, and the arrow keys move it. It counts from the top left.
  var cursor = (0, 0)

  fn move_cursor(event: KeyEvent) {
    var (across, down) = @cursor
    if list_keys.move_for(event.key, :row) is some(move) {
      across = list_keys.item_after(
        move,
        across,
        column_count + 1,
        :stop,
        it => squares_at(it, down) is not none,
      ) else return
    } else if list_keys.move_for(event.key, :column) is some(move) {
      down = list_keys.item_after(
        move,
        down,
        row_count + 1,
        :stop,
        it => squares_at(across, it) is not none,
      ) else return
    } else {
      return
    }

    event.prevent_default()
    Window.focus("chart-{across}-{down}")
  }

  <div
    class="chart-editor"
    role="grid"
    aria-label="Chart of the right side"
    on.keydown={move_cursor(event)}
  >
    for down in 0..=row_count {
      <div role="row" class="dye-{row_count - down}">
        for across in 0..=column_count {
          squares = squares_at(across, down) else continue
          <div role="gridcell">
            <Swapper
              squares={squares}
              pattern={@pattern}
              id="chart-{across}-{down}"
              tabindex={if @cursor == (across, down) { 0 } else { -1 }}
              on.focus={@cursor = (across, down)}
              on.click={@pattern.swap(squares)}
            />
          </div>
        }
      </div>
    }
  </div>
  <small class="muted">
    "Right side. A dot is a purl. Press a square or a number to swap. Arrow keys move."
  </small>
}

// The corner where the two lines of numbers meet has no button.
fn squares_at(across: Int, down: Int) -> Squares? {
  (column, row) = (column_count - 1 - across, row_count - 1 - down)
  match (column >= 0, row >= 0) {
    (true, true) => :one(column, row)
    (true, false) => :column(column)
    (false, true) => :row(row)
    (false, false) => none
  }
}

view Swapper(squares: Squares, pattern: Pattern, ...button) {
  live is_purl: Bool? = if squares is :one(at, row) { pattern.is_purl[at][row] } else { none }
  live label = match squares {
    :one(at, row) => "Purl in column {at + 1}, row {row + 1}"
    :column(at) => "Swap column {at + 1}"
    :row(row) => "Swap row {row + 1}"
  }

  <button type="button" class="plain" aria-label={@label} aria-pressed={@is_purl} ...>
    match squares {
      :one(_, _) => if @is_purl == true { "●" }
      :column(at) => "{at + 1}"
      :row(row) => "{row + 1}"
    }
  </button>
}
