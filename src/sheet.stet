// Samples as CSV.
import csv
import ./sample { Measurement, Sample, value_text }

const label_column = "label"

fn column_names() -> List<Text> {
  [Text(label_column)] + Measurement.all.map(measurement => Text(measurement.name))
}

pub fn write(samples: [Sample]) -> Text {
  var writer = csv.Writer.for_programs(',', line_ending: :lf)
  writer.write_row(column_names())
  for sample in samples {
    writer.write_cell(sample.label)
    for value in sample.point { writer.write_cell(value_text(value)) }
    writer.end_row()
  }

  writer.take_text()
}
