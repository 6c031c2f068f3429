// The buttons for each move. One that can't be used is dimmed, and says why when it's pressed.
import icons { Icon }
import ./bench
import ./coaching
import ./rules/stitch { Row, Side, Stitch, row_count }
import ./rules/swatch { Move }

pub view Toolbox() {
  <section class="toolbox" aria-label="Tools">
    <Group title="Handle">
      <Tool move={:release}><Icon name={icons.chevrons_down}/>"Release a row"</Tool>
      <Tool move={:turn}><Icon name={icons.flip_horizontal_2}/>"Turn the work"</Tool>
    </Group>
    <Group title="Hook">
      for side in Side.all { <HookTool side={side}/> }
      <Tool move={:twist}><Icon name={icons.rotate_cw}/>"Twist"</Tool>
    </Group>
    <Group title="Pull a strand">
      for row in 1..row_count { <PullTool row={row}/> }
    </Group>
    <Group title="Secure">
      <Tool move={:pin}><Icon name={icons.paperclip}/>"Pin the loop"</Tool>
      <Tool move={:needle}><Icon name={icons.arrow_up_to_line}/>"Onto the needle"</Tool>
    </Group>
    <div class="buttons actions">
      <button disabled={not bench.can_undo} on.click={bench.take_back()}>
        <Icon name={icons.undo_2}/>"Undo"
      </button>
      <button disabled={bench.is_as_found} on.click={bench.start_over()}>"Start over"</button>
      <button class="primary" on.click={bench.check()}>"Check my repair"</button>
    </div>
  </section>
}

view Group(title: Str, children: view()) {
  <div class="group" role="group" aria-label={title}>
    <span class="group-title" aria-hidden="true">{title}</span>
    <div class="buttons">children()</div>
  </div>
}

view HookTool(side: Side) {
  live kind = Stitch.hooked(1, side, bench.piece.facing).seen_from(bench.piece.facing)

  <Tool move={:hook(side)} class="two-lines" aria-label="Hook from the {side.name}">
    "From the {side.name}"
    <small>"{@kind.name}s on this face"</small>
  </Tool>
}

view PullTool(row: Row) {
  live is_loose = bench.selected is some(at) and not bench.piece.columns[at].has_used(row)

  <Tool
    move={:pull(row)}
    class="row-chip dye-{row + 1}"
    class.loose={@is_loose}
    aria-label="Pull row {row + 1}"
  >
    "{row + 1}"
  </Tool>
}

view Tool(move: Move, children: view(), ...button) {
  live refusal = if bench.selected is some(at) { bench.piece.refusal(move, at) } else { none }
  live is_in_use = @refusal == :already_there
  live is_possible = move == :turn or (bench.selected is not none and @refusal is none)

  <button
    class.advised={coaching.move == move}
    class.dimmed={not @is_possible and not @is_in_use}
    aria-pressed={if move is :hook(_) | :pin | :needle { @is_in_use }}
    on.click={bench.make(move)}
    ...
  >
    children()
  </button>
}
