import ../rules/swatch { Swatch }
import ../words/findings

fn faults_in(number: Number) -> List<Text> {
  findings.of(Swatch(numbered(number).setup)).map(finding => finding.title)
}

// No lesson can be passed untouched, and each has the mistakes that its brief tells of.
test faults_in {
  1 => ["Unsecured loop in column 5", "Loose strands in column 5, rows 7 to 10"]
  2 => ["Reversed stitch in column 7, row 7"]
  3 => ["Twisted stitch in column 3, row 6"]
  4 => ["Reversed stitch in column 8, row 7"]
  5 => ["Unsecured loop in column 4", "Loose strands in column 4, rows 6 to 10"]
  7 => ["Reversed stitch in column 6, row 6"]
}

expect faults_in(6) == [
  "Unsecured loop in column 3",
  "Unsecured loop in column 8",
  "Loose strands in column 3, rows 6 to 10",
  "Loose strands in column 8, rows 8 to 10",
]

expect faults_in(8) == [
  "Unsecured loop in column 8",
  "Reversed stitch in column 3, row 7",
  "Twisted stitch in column 5, row 6",
  "Loose strands in column 8, rows 5 to 10",
]

expect all.all(lesson => lesson.setup.mistakes.all(it => it.row < 9))
