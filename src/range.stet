// A range of one measurement, as a user writes it: 5..6.5, 5.., ..6.5 or just 5. It has blanks only
// if it starts with the word for one: none..6.5, none.. or just none.
import ./sample { Value, blank, blank_word, max_value, parse_value, value_text }

pub data Range { low: Value = 0, high: Value = max_value } where low <= high

pub Range is Shown, FromText {
  misfit = "must be LOW..HIGH, LOW.., ..HIGH or one number, with at most two decimal places, or none, none.. or none..HIGH"

  fn text(self) -> Text {
    first: Text = if @low == blank { blank_word } else { value_text(@low) }
    if @low == @high { return first }
    "{first}..{if @high == max_value { "" } else { value_text(@high) }}"
  }

  fn read(text: Str) -> Range? {
    // A range of numbers never has a blank, and `none` has no number.
    claim if result is some(range) { range.low >= 0 or text.starts_with("none") }
    claim if text == "none" { result is some(range) and range.high < 0 }

    if text == blank_word { return Range { low: blank, high: blank } }
    (first, after_dots) = text.cut_text("..")
    last = after_dots else first
    if first.is_empty() and last.is_empty() { return none }
    low = if first.is_empty() {
      0
    } else if first == blank_word {
      blank
    } else {
      try parse_value(first)
    }

    high = if last.is_empty() { max_value } else { try parse_value(last) }
    if low <= high { Range { low, high } } else { none }
  }
}

test "each way to write a range" {
  expect Range.read("5..6,5") == Range { low: 5_00, high: 6_50 }
  expect Range.read("5..") == Range { low: 5_00 } and Range.read("..5") == Range { high: 5_00 }
  expect Range.read("5.2") == Range { low: 5_20, high: 5_20 }
  expect Range.read(each("", "..", "6..5", "5...6", "1..2..3", "a..b")) is none
}

test "a range has blanks only if it starts with none" {
  expect Range.read("none") == Range { low: blank, high: blank }
  expect Range.read("none..6") == Range { low: blank, high: 6_00 }
  expect Range.read("none..") == Range { low: blank, high: max_value }
  expect Range.read(each("..6", "0..", "0"))?.low == 0
  expect Range.read(each("..none", "none..none", "0..none", "None", "-0.01", "-0.01..")) is none
}

test "a printed range reads back the same" (range: Range) { expect Range.read("{range}") == range }
