// Puts the steps for real knitting into words, to be shown, copied or printed.
import ../course/own { OwnKnitting }
import ../course/practice
import ../rules/steps { Step }
import ../rules/steps_plan
import ../rules/stitch { number_of }
import ../rules/swatch { Setup }

pub const title = "Steps for my needles"

pub data StepsText { introduction: Text, warning: Text?, sentences: List<Text> }

pub fn of(knitting: OwnKnitting) -> StepsText {
  setup = knitting.setup()
  StepsText {
    introduction: "{practice.summary(setup)} Hold the work with the {setup.facing.label} facing you, "
      + "and don’t turn it. Count stitches from your right, dropped ones included, and strands from "
      + "the lowest. Knit and purl are as you see them.{columns_on_the_swatch(setup)}",
    warning: practice.warning_for(setup),
    sentences: steps_plan.of(setup).map(sentence),
  }
}

// The swatch numbers its columns from the right edge of the right side, so on the wrong side they
// run the other way from the stitches.
fn columns_on_the_swatch(setup: Setup) -> Text {
  if setup.facing == :right { return "" }
  pairs = setup.mistakes
    .sorted_by(it => number_of(it.column, setup.facing))
    .map(it => "stitch {number_of(it.column, setup.facing)} is column {it.column + 1}")
  last = pairs.size - 1
  listed = if last == 0 { pairs[0] } else { "{pairs[..last].join(", ")}, and {pairs[last]}" }
  " On the swatch, {listed}."
}

fn sentence(step: Step) -> Text {
  "Stitch {step.stitch}: " + match step.action {
    :pin => "pin the dropped loop."
    :release(rows) => "release {rows.with_noun("row", "rows")}."
    :hook(side) => "hook the loop from the {side.name}."
    :twist => "twist the loop open."
    :pull(number, count, kind) => "pull strand {number} of {count} through as a {kind.name}."
    :needle => "put the loop onto the needle."
  }
}

pub fn StepsText.to_copy(self) -> Text {
  var text = "{title}\n\n{@introduction}\n\n"
  if @warning is some(warning) { text.add("{warning}\n\n") }
  for place, words in @sentences { text.add("{place + 1}. {words}\n") }
  text
}
