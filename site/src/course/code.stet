// Writes knitting as a code for its link. Links have been posted, so no code's meaning may change.
//
// A code is digits in base 32. The first is the side that's facing. Then each column has three: the
// purls of its lower five rows, those of its upper five, and its mistake. Every code is the same
// length, so one that was cut short can't be taken for other knitting.
import ../rules/pattern { Pattern }
import ../rules/stitch { ColumnIndex, Face, Row, column_count, row_count }
import ./own { OwnKnitting, Slip }

type Digit = Int where 0 <= it < 32

const size = 1 + 3 * column_count

pub fn write(knitting: OwnKnitting) -> Text {
  claim spells(result, knitting)

  var code: Text = if knitting.facing == :right { "0" } else { "1" }
  for at in 0..column_count {
    invariant code.size == 3 * at + 1
    invariant every done in 0..at { spells_column(code, knitting, done) }

    code.push(letter_of(five_rows(knitting.pattern.is_purl[at], 0)))
    code.push(letter_of(five_rows(knitting.pattern.is_purl[at], 5)))
    code.push(letter_of(slip_digit(knitting.slips[at])))
  }

  code
}

pub fn read(code: Str) -> OwnKnitting? {
  claim if code.size != size { result is none }
  claim every knitting: OwnKnitting {
    if spells(code, knitting) { result == knitting }
  }

  if code.size != size or code.bytes.any(letter => digit_of(letter) is none) { return none }
  digits = code.bytes.map(letter => digit_of(letter) else panic("each letter is a digit"))
  if digits[0] > 1 { return none }

  var is_purl = [[false; row_count]; column_count]
  var slips: [Slip?; column_count] = [none; column_count]
  for at in 0..column_count {
    invariant every done in 0..at {
      every row in 0..row_count {
        is_purl[done][row] == has_purl(digits[3 * done + 1], digits[3 * done + 2], row)
      }
    }

    (lower, upper, mistake) = (digits[3 * at + 1], digits[3 * at + 2], digits[3 * at + 3])
    for row in 0..row_count { is_purl[at][row] = has_purl(lower, upper, row) }
    if mistake > 0 { slips[at] = try slip_of(mistake) }
  }

  if slips.all(it => it is none) { return none }
  facing: Face = if digits[0] == 0 { :right } else { :wrong }
  OwnKnitting { pattern: Pattern { is_purl }, facing, slips }
}

// A link opens exactly the knitting that was described, and nothing at all if it's cut short.
pub proof fn only_the_whole_code_reads_back(knitting: OwnKnitting, text: Str) {
  claim if write(knitting) returns code { read(code) == knitting }
  claim if write(knitting) returns code and text.size < code.size { read(text) is none }
}

spec fn spells(code: Str, knitting: OwnKnitting) -> Bool {
  code.size == size
    and code[0] == (if knitting.facing == :right { '0' } else { '1' })
    and every at in 0..column_count { spells_column(code, knitting, at) }
}

spec fn spells_column(code: Str, knitting: OwnKnitting, at: ColumnIndex) -> Bool {
  code.size > 3 * at + 3
    and digit_of(code[3 * at + 1]) is some(lower)
    and digit_of(code[3 * at + 2]) is some(upper)
    and digit_of(code[3 * at + 3]) == slip_digit(knitting.slips[at])
    and every row, is_purl in knitting.pattern.is_purl[at] {
      is_purl == has_purl(lower, upper, row)
    }
}

// The lowest row is the lowest bit.
fn five_rows(is_purl: [Bool; row_count], from: Int) -> Digit {
  claim every bit in 0..5 { has_bit(result, bit) == is_purl[from + bit] }

  var digit = 0
  for bit in 0..5 {
    if is_purl[from + bit] { digit += 1 << bit }
  }

  digit
}

fn has_purl(lower: Digit, upper: Digit, row: Row) -> Bool {
  if row < 5 { has_bit(lower, row) } else { has_bit(upper, row - 5) }
}

fn has_bit(digit: Digit, bit: Int) -> Bool { (digit >> bit) % 2 == 1 }

// Links had taken the digits up to 24 before a mistake could be in the row on the needle.
fn slip_digit(mistake: Slip?) -> Digit {
  slip = mistake else return 0
  is_top_row = slip.row == row_count - 1
  match slip.flaw {
    :dropped => if is_top_row { 25 } else { slip.row }
    :twisted => if is_top_row { 26 } else { slip.row + 8 }
    :reversed => if is_top_row { 27 } else { slip.row + 16 }
  }
}

fn slip_of(digit: Digit) -> Slip? {
  match digit {
    1..=8 => Slip { flaw: :dropped, row: digit }
    9..=16 => Slip { flaw: :twisted, row: digit - 8 }
    17..=24 => Slip { flaw: :reversed, row: digit - 16 }
    25 => Slip { flaw: :dropped, row: row_count - 1 }
    26 => Slip { flaw: :twisted, row: row_count - 1 }
    27 => Slip { flaw: :reversed, row: row_count - 1 }
    else => none
  }
}

fn letter_of(digit: Digit) -> Ascii {
  if digit < 10 { '0' + u8(digit) } else { 'a' + u8(digit - 10) }
}

fn digit_of(letter: u8) -> Digit? {
  match letter {
    '0'..='9' => letter - '0'
    'a'..='v' => letter - 'a' + 10
    else => none
  }
}
