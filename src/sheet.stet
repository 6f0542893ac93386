// Samples as CSV.
import csv
import ./sample { Measurement, Sample, blank, value_text }

const label_column = "label"

fn column_names() -> List<Text> {
  [Text(label_column)] + Measurement.all.map(measurement => Text(measurement.name))
}

pub data InvalidSheet { message: Text }

// Columns are found by name, and others are ignored.
pub fn read(contents: [u8]) -> List<Sample> {
  text = contents.utf8() else fail InvalidSheet { message: "the CSV isn't UTF-8" }
  read_rows(text) catch csv.ParseError(e) {
    fail InvalidSheet { message: "line {e.line}: {e.kind.message()}" }
  }
}

// A Brazilian spreadsheet writes semicolons. The tab is first so that it wins a tie, since under
// another separator it would be trimmed off as a space.
const separators: [csv.Separator; 4] = ['\t', ',', ';', '|']

// The one that finds the most of the five columns in the header.
fn separator_of(text: Str) -> csv.Separator {
  separators.max_by(separator => {
    var reader = csv.reader(text, separator)
    headings = read_headings(edit reader) catch _ { return -1 }
    column_names().count(name => headings.has(name))
  }) else panic("there are separators")
}

// Skips the rows that have nothing in them, and returns false if no other is left.
fn next_row(edit reader: csv.Reader) -> Bool {
  while reader.next() {
    if not reader.row.all(cell => cell.is_blank()) { return true }
  }

  false
}

fn read_headings(edit reader: csv.Reader) -> List<Text> {
  if next_row(edit reader) { reader.row.map(cell => cell.trim().lower_ascii()) } else { [] }
}

fn read_rows(text: Str) -> List<Sample> {
  var reader = csv.reader(text, separator_of(text))
  headings = read_headings(edit reader)
  if column_names().any(name => headings.count(heading => heading == name) > 1) {
    fail csv.ParseError { line: reader.line, kind: :duplicate_column }
  }

  columns = column_names().map(name => headings.find(name)
    else fail InvalidSheet { message: "the CSV has no column named {name}" })

  var samples = List<Sample>()
  while next_row(edit reader) {
    // A decimal comma that isn't quoted would move every later cell to the wrong column.
    if reader.row.size != headings.size {
      fail csv.ParseError { line: reader.line, kind: :wrong_cell_count }
    }

    parsed = sample.parse(
      reader.row[columns[0]],
      reader.row[columns[1 + Int(Measurement.depth)]],
      measurement => if_filled(reader.row[columns[1 + Int(measurement)]]),
    ) catch e {
      fail InvalidSheet { message: "line {reader.line}: {e.message()}" }
    }

    samples.push(parsed.into_sample())
  }

  samples
}

fn if_filled(cell: Str) -> Text? {
  if cell.is_blank() { none } else { cell }
}

pub fn write(samples: [Sample]) -> Text {
  var writer = csv.Writer.for_programs(',', line_ending: :lf)
  writer.write_row(column_names())
  for sample in samples {
    writer.write_cell(sample.label)
    for value in sample.point {
      writer.write_cell(if value == blank { "" } else { value_text(value) })
    }

    writer.end_row()
  }

  writer.take_text()
}
