// Samples, and corrections to them, as CSV.
import csv
import ./correction { Correction, Corrections, Name, Naming }
import ./sample { Entry, Measurement, Sample, blank, result_count, value_text }

const label_column = "label"

fn column_names() -> List<Text> {
  [Text(label_column)] + Measurement.all.map(measurement => Text(measurement.name))
}

pub data InvalidSheet { message: Text }

pub fn read(contents: [u8]) -> List<Sample> {
  var samples = List<Sample>()
  each_entry(contents, :every_result, (_, entry) => samples.push(entry.into_sample()))
  samples
}

pub fn read_corrections(contents: [u8], naming: Naming) -> Corrections {
  var corrections = Corrections { naming }
  each_entry(contents, :any_result, (line, entry) => {
    name = Name { label: entry.label, depth: entry.depth }
    corrections.add(name, Correction { line, results: entry.results })
  })

  corrections
}

// The columns that a sheet has to have, besides label and depth.
type Needs = every_result | any_result

// Calls `visit` with each row's line and what it says.
fn each_entry<E>(contents: [u8], needs: Needs, visit: fn(Size, take Entry) fails E) {
  text = contents.utf8() else fail InvalidSheet { message: "the CSV isn't UTF-8" }
  read_rows(text, needs, visit) catch csv.ParseError(e) {
    fail InvalidSheet { message: "line {e.line}: {e.kind.message()}" }
  }
}

// A Brazilian spreadsheet writes semicolons. The tab is first so that it wins a tie, since under
// another separator it would be trimmed off as a space.
const separators: [csv.Separator; 4] = ['\t', ',', ';', '|']

// The one that finds the most of the five columns in the header.
fn separator_of(text: Str) -> csv.Separator {
  separators.max_by(separator => {
    var reader = csv.reader(text, separator)
    headings = read_headings(edit reader) catch _ { return -1 }
    column_names().count(name => headings.has(name))
  }) else panic("there are separators")
}

// Skips the rows that have nothing in them, and returns false if no other is left.
fn next_row(edit reader: csv.Reader) -> Bool {
  while reader.next() {
    if not reader.row.all(cell => cell.is_blank()) { return true }
  }

  false
}

fn read_headings(edit reader: csv.Reader) -> List<Text> {
  if next_row(edit reader) { reader.row.map(cell => cell.trim().lower_ascii()) } else { [] }
}

// Where a row's cells are.
data Columns { label: Int, results: List<Int?>, depth: Int }

// Columns are found by name, and others are ignored.
fn Columns.of(headings: [Text], needs: Needs) -> Columns {
  label = needed_column(headings, label_column)
  results = Measurement.all[..result_count].map(measurement => match needs {
    :every_result => some(needed_column(headings, measurement.name))
    :any_result => headings.find(measurement.name)
  })

  if results.all(column => column is none) {
    fail InvalidSheet { message: "the CSV has no column named acidity, clay or phosphorus" }
  }

  Columns { label, results, depth: needed_column(headings, Measurement.depth.name) }
}

fn needed_column(headings: [Text], name: Str) -> Int {
  headings.find(name) else fail InvalidSheet { message: "the CSV has no column named {name}" }
}

fn Columns.entry(self, row: [Text]) -> Entry {
  sample.parse(row[@label], row[@depth], measurement => {
    cell = row[try @results[Int(measurement)]]
    if cell.is_blank() { none } else { cell }
  })
}

fn read_rows<E>(text: Str, needs: Needs, visit: fn(Size, take Entry) fails E) {
  var reader = csv.reader(text, separator_of(text))
  headings = read_headings(edit reader)
  if column_names().any(name => headings.count(heading => heading == name) > 1) {
    fail csv.ParseError { line: reader.line, kind: :duplicate_column }
  }

  columns = Columns.of(headings, needs)
  while next_row(edit reader) {
    // A decimal comma that isn't quoted would move every later cell to the wrong column.
    if reader.row.size != headings.size {
      fail csv.ParseError { line: reader.line, kind: :wrong_cell_count }
    }

    entry = columns.entry(reader.row) catch e {
      fail InvalidSheet { message: "line {reader.line}: {e.message()}" }
    }

    visit(reader.line, entry)
  }
}

pub fn write(samples: [Sample]) -> Text {
  var writer = csv.Writer.for_programs(',', line_ending: :lf)
  writer.write_row(column_names())
  for sample in samples {
    writer.write_cell(sample.label)
    for value in sample.point {
      writer.write_cell(if value == blank { "" } else { value_text(value) })
    }

    writer.end_row()
  }

  writer.take_text()
}
