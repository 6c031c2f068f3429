// The part of the form that lists the mistakes.
import icons { Icon }
import ./course/own
import ./rules/column { Flaw }
import ./rules/stitch { ColumnIndex, Face, column_count, column_of, number_of, row_count }
import ./rules/swatch { Mistake }
import ./slider { Slider }
import ./words/lists

pub fn usual_in(column: ColumnIndex) -> Mistake {
  Mistake { flaw: :dropped, column, row: own.row_at(3) }
}

pub view MistakeList(edit mistakes: List<Mistake>, facing: Face) {
  fn add() {
    column = List
        .filled_by(column_count, before => column_of(before + 1, facing))
        .first_where(at => @mistakes.all(it => it.column != at))
      else return
    @mistakes.push(usual_in(column))
    Window.focus("flaw-{@mistakes.size}")
  }

  fn remove(place: Int) {
    _ = @mistakes.remove(place)
    Window.focus("add-mistake")
  }

  <div class="mistakes">
    for place, _ in @mistakes key place {
      <Fields
        mistake={edit @mistakes[place]}
        number={place + 1}
        facing={facing}
        is_only={@mistakes.size == 1}
        on.remove={remove(place)}
      />
    }
    <button
      type="button"
      id="add-mistake"
      disabled={@mistakes.size >= column_count}
      on.click={add()}
    >
      <Icon name={icons.plus}/>"Add a mistake"
    </button>
    for at in 0..column_count {
      sharing = List
        .filled_by(@mistakes.size, place => place)
        .filter(place => @mistakes[place].column == at)
      if sharing.size > 1 {
        <p class="alert danger" role="alert">
          "{lists.numbered("Mistake", sharing)} share a column, at stitch {number_of(at, facing)}. "
          "A column can have only one, so move or remove one to begin."
        </p>
      }
    }
  </div>
}

view Fields(edit mistake: Mistake, number: Int, facing: Face, is_only: Bool, on.remove) {
  live down = own.rows_down(@mistake.row)
  live stitch = number_of(@mistake.column, facing)

  <fieldset class="mistake">
    <legend>"Mistake {number}"</legend>
    <label>
      "The stitch is"
      <select id="flaw-{number}" value={edit @mistake.flaw}>
        for choice in Flaw.all { <option value={choice.name}>{choice.name}</option> }
      </select>
    </label>
    <label class="distance">
      "Rows below the needle: {@down}"
      <Slider
        label="Rows below the needle"
        lowest={0}
        highest={row_count - 2}
        number={@down}
        on.set={@mistake.row = own.row_at(value)}
      />
    </label>
    <label class="distance">
      "Stitches from the right: {@stitch}"
      <Slider
        label="Stitches from the right"
        is_from_right={true}
        lowest={1}
        highest={column_count}
        number={@stitch}
        on.set={@mistake.column = column_of(value, facing)}
      />
    </label>
    <button
      type="button"
      class="ghost icon remove"
      aria-label="Remove mistake {number}"
      disabled={is_only}
      on.click={on.remove()}
    >
      <Icon name={icons.trash_2}/>
    </button>
  </fieldset>
}
