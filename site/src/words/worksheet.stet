// Puts the directions for real knitting into words, to be shown, copied or printed.
import ../course/own { OwnKnitting }
import ../course/practice
import ../rules/directions
import ../rules/walkthrough { Direction }

pub const title = "Steps for my needles"

pub data Worksheet { introduction: Text, warning: Text?, steps: List<Text> }

pub fn of(knitting: OwnKnitting) -> Worksheet {
  setup = knitting.setup()
  Worksheet {
    introduction: "{practice.summary(setup)} Hold the work with the {setup.facing.label} facing you, "
      + "and don’t turn it. Count stitches from your right, dropped ones included, and strands from "
      + "the lowest. Knit and purl are as you see them.",
    warning: practice.warning_for(setup),
    steps: directions.of(setup).map(sentence),
  }
}

fn sentence(direction: Direction) -> Text {
  "Stitch {direction.stitch}: " + match direction.action {
    :pin => "pin the dropped loop."
    :release(rows) => "release {rows.with_noun("row", "rows")}."
    :hook(side) => "hook the loop from the {side.name}."
    :twist => "twist the loop open."
    :pull(number, count, kind) => "pull strand {number} of {count} through as a {kind.name}."
    :needle => "put the loop onto the needle."
  }
}

pub fn Worksheet.as_text(self) -> Text {
  var text = "{title}\n\n{@introduction}\n\n"
  if @warning is some(warning) { text.add("{warning}\n\n") }
  for place, step in @steps { text.add("{place + 1}. {step}\n") }
  text
}
