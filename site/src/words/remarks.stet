// What the page says after each move. It reports what happened, and leaves it to the debrief to say
// whether that matches the pattern.
import ../rules/column { Hold }
import ../rules/stitch { ColumnIndex, column_count }
import ../rules/swatch { Move, Refusal, Swatch }
import ../rules/verdict
import ./lists { numbered }

pub type Tone = news | caution | praise

pub data Remark { text: Text, tone: Tone = :news }

pub const opening = Remark {
  text: "Look over the swatch, and choose the column that needs mending.",
}

pub const picked_up = Remark {
  text: "Here’s your repair as you left it. Choose a column to go on, or start over.",
}

pub const started_over = Remark {
  text: "The swatch is as you found it. If you didn’t mean that, Undo brings your work back.",
}

pub const no_column = Remark { text: "Choose a column of the swatch first.", tone: :caution }

pub fn about_column(swatch: Swatch, at: ColumnIndex) -> Remark {
  column = swatch.columns[at]
  row = column.live_loop().strand
  Remark { text: "Column {at + 1} has its live loop in row {row + 1}, {whereabouts(column.hold)}." }
}

table whereabouts(hold: Hold) -> Str {
  :needle  => "on the needle"
  :pin     => "on a pin"
  :hook    => "on the hook"
  :nothing => "with nothing holding it"
}

pub fn at_debrief(swatch: Swatch) -> Remark {
  if verdict.passes(swatch) {
    return Remark {
      text: "Every stitch matches, and every loop is secure. Nobody will ever know.",
      tone: :praise,
    }
  }

  Remark { text: "The marks on the swatch show what still needs your attention." }
}

pub fn refused(refusal: Refusal) -> Remark { Remark { text: reason(refusal), tone: :caution } }

table reason(refusal: Refusal) -> Str {
  :already_there => "The loop is already there."
  :front_only    => "In this lesson the hook goes in only from the front. Turn the work instead."
  :hook_behind   => "This lesson doesn’t allow a pull from the rear. Put the hook in again from the front."
  :at_cast_on    => "That’s the cast-on. The column can’t go any lower."
  :not_on_hook   => "Put the hook through this column’s live loop first."
  :strand_in_use => "That row’s strand isn’t loose. It’s already a stitch in this column."
}

pub fn after_move(move: Move, at: ColumnIndex, before: Swatch, after: Swatch) -> Remark {
  cautions = [
    order_caution(move, at, after),
    run_caution(before, after),
    let_go_caution(at, before, after),
  ].filter_map(it => it)
  Remark {
    text: ([outcome(move, at, before, after)] + cautions).join(" "),
    tone: if cautions.is_empty() { :news } else { :caution },
  }
}

fn outcome(move: Move, at: ColumnIndex, before: Swatch, after: Swatch) -> Text {
  top = after.columns[at].live_loop()
  (near, far) = (after.facing, after.facing.other())
  match move {
    :hook(side) => "The hook is through the loop of row {top.strand + 1}, from the {side.name}."
    :release => {
      freed = before.columns[at].live_loop().strand
      "Row {freed + 1} is a loose strand now, and the live loop is in row {top.strand + 1}."
    }
    :pull(strand) => "Row {strand + 1} is a {top.seen_from(near).name} on the {near.label}, "
      + "and so a {top.seen_from(far).name} on the {far.label}."
    :twist if top.is_twisted => "You gave the loop half a turn, and now its legs are crossed."
    :twist => "You gave the loop half a turn, and now its legs lie open."
    :pin => "The loop in column {at + 1} is pinned, and can’t run."
    :needle => "Column {at + 1} is back on the needle."
    :turn => "The {near.label} faces you. Knits now look like purls, and purls like knits."
      + turned_hook(after)
  }
}

fn turned_hook(swatch: Swatch) -> Text {
  if swatch.hooked_column() is none { return "" }
  " The hook turned with the work, and is now in from the {swatch.hook_side.name}."
}

fn order_caution(move: Move, at: ColumnIndex, after: Swatch) -> Text? {
  if move is not :pull(_) | :needle { return none }

  crossed = verdict.rows_with(after, at, :out_of_order)
  if not crossed.is_empty() {
    return "The column puckers: {numbered("row", crossed)} are out of order."
  }

  skipped = verdict.rows_with(after, at, :skipped)
  if not skipped.is_empty() { return "You’ve left {numbered("row", skipped)} behind." }
  none
}

fn run_caution(before: Swatch, after: Swatch) -> Text? {
  ran = List
    .filled_by(column_count, at => at)
    .filter(at => after.columns[at].ran > before.columns[at].ran)
  if ran.is_empty() { return none }
  "Nothing was holding {numbered("column", ran)}, which ran down a row!"
}

fn let_go_caution(at: ColumnIndex, before: Swatch, after: Swatch) -> Text? {
  hooked = try before.hooked_column()
  if hooked == at or after.columns[hooked].hold == :hook { return none }
  "That left the loop in column {hooked + 1} loose."
}
