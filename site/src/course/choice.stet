// Which exercise is open, and the name that its repair is saved under.
import ./code
import ./exercise { Exercise }
import ./first_links
import ./lessons
import ./own { OwnKnitting }
import ./practice

pub type Choice = lesson(lessons.Number) | mystery(seed: Int) | rehearsal(OwnKnitting)

pub fn Choice.exercise(self) -> Exercise {
  match self {
    :lesson(number) => lessons.numbered(number)
    :mystery(seed) => practice.mystery(seed)
    :rehearsal(knitting) => practice.rehearsal(knitting)
  }
}

// This is the same however an exercise was opened, and differs for any other. Repairs have been
// saved under these names, so none may change.
pub fn Choice.saved_name(self) -> Text {
  match self {
    :lesson(number) => "lesson {number}"
    :mystery(seed) => "mystery {seed}"
    :rehearsal(knitting) => rehearsal_name(knitting)
  }
}

// Knitting that had one of the first links keeps the name that it had then.
fn rehearsal_name(knitting: OwnKnitting) -> Text {
  link = first_links.link_to(knitting) else return "knitting {code.write(knitting)}"
  "{link.pattern.name} {link.flaw.name} {link.column} {link.rows_down}"
}

// Different knitting never shares a saved repair.
pub proof fn names_differ(one: OwnKnitting, other: OwnKnitting) {
  claim if rehearsal_name(one) returns name and rehearsal_name(other) returns other_name {
    (name == other_name) == (one == other)
  }

  // A code reads back as its own knitting, so no two share one.
  code.only_the_whole_code_reads_back(one, "")
  code.only_the_whole_code_reads_back(other, "")
}
