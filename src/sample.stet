// A soil sample, and its measurements as people write them.

// A measurement in hundredths of its unit, so that comparisons are exact.
pub type Number = Int where 0 <= it

// A number, or else `blank`.
pub type Value = Int where -1 <= it

// A result that the lab hasn't given. It lies just below 0, so the grid treats it like any value.
pub const blank: Value = -1

pub const blank_word = "none"

pub const max_value: Value = Int.max_value()

pub table Measurement | lowest: Value | highest: Value | expected: Str {
  acidity             | blank         | 14_00          | "a pH from 0 to 14"
  clay                | blank         | 100_00         | "a percentage from 0 to 100"
  phosphorus          | blank         | max_value      | "0 or more mg/dm³"
  depth               | 0             | max_value      | "0 or more cm"
}

// The grid treats the measurements alike, and knows each only by its position in the table.
pub const axis_count = 4
pub type Axis = Int where 0 <= it < axis_count
pub type Point = [Value; axis_count]

pub data Sample { label: Text, point: Point }

pub type InvalidSample = blank_label | label_not_utf8 | bad_value(Measurement, Text)

pub fn InvalidSample.message(self) -> Text {
  match self {
    :blank_label => "the label is blank"
    :label_not_utf8 => "the label isn't UTF-8"
    :bad_value(measurement, text) =>
      "{measurement.name} has to be {measurement.expected}, with at most two decimal places, "
        + "but it's \"{text}\""
  }
}

// The measurements before depth are the lab's results. One that wasn't given is none, which isn't
// the same as one that was given as a blank.
pub const result_count = 3
pub type Results = [Value?; result_count]

// What a sheet's row or a command line says about a sample.
pub data Entry { label: Text, results: Results, depth: Number }

pub fn Entry.into_sample(take self) -> Sample {
  [acidity, clay, phosphorus] = @results
  Sample {
    label: @label,
    point: [acidity else blank, clay else blank, phosphorus else blank, @depth],
  }
}

// Reads an entry from its label, its depth and the text of each result that's given.
pub fn parse(label: Str, depth: Str, text_of: fn(Measurement) -> Text?) -> Entry {
  if label.is_blank() { fail InvalidSample.blank_label }
  var results: Results = [none; result_count]
  for axis, measurement in Measurement.all[..result_count] {
    text = text_of(measurement) else continue
    results[axis] = if text.trim() == blank_word { blank } else { measurement.parse(text) }
  }

  Entry { label: label.trim(), results, depth: Measurement.depth.parse(depth) }
}

fn Measurement.parse(self, text: Str) -> Number {
  value = parse_value(text.trim()) else fail InvalidSample.bad_value(self, text)
  if value > @highest { fail InvalidSample.bad_value(self, text) }
  value
}

const decimal_marks = ascii_set(".,")

// Reads a number with a decimal point or a decimal comma. A third decimal place is refused even if
// it's a zero, because in Brazil 1.200 means twelve hundred.
pub fn parse_value(text: Str) -> Number? {
  (whole, after_mark) = text.cut_in(decimal_marks)
  fraction = after_mark else "0"
  if whole.is_empty() or not 1 <= fraction.size <= 2 { return none }
  Number.of(try "{whole}{fraction.pad_end(2, '0')}".parse_digits(10))
}

pub fn value_text(value: Number) -> Text {
  "{value / 100}.{(value % 100).zero_pad(2)}".without_trailing_zeros()
}
