// Samples as CSV.
import csv
import ./sample { Measurement, Sample, value_text }

const label_column = "label"

fn column_names() -> List<Text> {
  [Text(label_column)] + Measurement.all.map(measurement => Text(measurement.name))
}

pub data InvalidSheet { message: Text }

// Columns are found by name, and others are ignored. The separator is a semicolon in files from a
// Brazilian spreadsheet, so it's guessed.
pub fn read(contents: [u8]) -> List<Sample> {
  text = contents.utf8() else fail InvalidSheet { message: "the CSV isn't UTF-8" }
  read_rows(text) catch csv.ParseError(e) {
    fail InvalidSheet { message: "line {e.line}: {e.kind.message()}" }
  }
}

fn read_rows(text: Str) -> List<Sample> {
  var reader = csv.named_reader(text, csv.guess_separator(text))
  reader.rename_columns(name => name.trim().lower_ascii())
  columns = column_names().map(name => reader.names.find(name)
    else fail InvalidSheet { message: "the CSV has no column named {name}" })

  var samples = List<Sample>()
  while reader.next() {
    parsed = sample.parse(
      reader.row[columns[0]],
      measurement => reader.row[columns[1 + Int(measurement)]],
    ) catch e {
      fail InvalidSheet { message: "line {reader.line}: {e.message()}" }
    }

    samples.push(parsed)
  }

  samples
}

pub fn write(samples: [Sample]) -> Text {
  var writer = csv.Writer.for_programs(',', line_ending: :lf)
  writer.write_row(column_names())
  for sample in samples {
    writer.write_cell(sample.label)
    for value in sample.point { writer.write_cell(value_text(value)) }
    writer.end_row()
  }

  writer.take_text()
}
