// A range of one measurement, as a user writes it: 5..6.5, 5.., ..6.5 or just 5.
import ./sample { Value, max_value, parse_value, value_text }

pub data Range { low: Value = 0, high: Value = max_value } where low <= high

pub Range is Shown, FromText {
  misfit = "must be LOW..HIGH, LOW.., ..HIGH or one number, with at most two decimal places"

  fn text(self) -> Text {
    if @low == @high { return value_text(@low) }
    "{value_text(@low)}..{if @high == max_value { "" } else { value_text(@high) }}"
  }

  fn read(text: Str) -> Range? {
    (first, after_dots) = text.cut_text("..")
    last = after_dots else first
    if first.is_empty() and last.is_empty() { return none }
    low = if first.is_empty() { 0 } else { try parse_value(first) }
    high = if last.is_empty() { max_value } else { try parse_value(last) }
    if low <= high { Range { low, high } } else { none }
  }
}

test "each way to write a range" {
  expect Range.read("5..6,5") == Range { low: 5_00, high: 6_50 }
  expect Range.read("5..") == Range { low: 5_00 } and Range.read("..5") == Range { high: 5_00 }
  expect Range.read("5.2") == Range { low: 5_20, high: 5_20 }
  expect Range.read(each("", "..", "6..5", "5...6", "1..2..3", "a..b")) is none
}

test "a printed range reads back the same" (range: Range) { expect Range.read("{range}") == range }
