// Chooses where a full bucket is divided.
import ./block { Line }
import ./bucket { Bucket }
import ./layout { Layout }
import ./sample { Axis, Value, axis_count }

pub type Division =
  | separate_cells(Line)  // along a line that's already there
  | draw(Line)

// Beyond this, the directory is growing much faster than the samples, as it does when the
// measurements rise and fall together.
const max_cells_per_bucket = 64

// The bucket has to have two samples with different measurements.
pub fn choose(bucket: Bucket, layout: Layout, bucket_count: Int) -> Division {
  // A new line is at a value that one of the bucket's samples has, and has another below it.
  claim if result is :draw(line) {
    (any sample in bucket.samples { sample.point[line.axis] == line.value })
      and (any sample in bucket.samples { sample.point[line.axis] < line.value })
  }

  // Otherwise the line is there already.
  claim if result is :separate_cells(line) { layout.has_line(line) }

  columns = List
    .filled_by(axis_count, axis => Column.of(bucket, axis))
    .filter(column => column.spread() > 0)
  prove every column in columns { column.is_from(bucket) }

  if old_line(columns, bucket, layout) is some(line) { return :separate_cells(line) }
  if line_around_samples(bucket, layout) is some(line) { return :separate_cells(line) }

  is_crowded = layout.cell_count > max_cells_per_bucket * bucket_count
  column = columns.min_by(column => column.cost_of_new_line(layout, is_crowded))
    else panic("a bucket that's divided has two different points")
  :draw(Line { axis: column.axis, value: median_line(column.values) })
}

// A bucket's values of one measurement, in order.
data Column { axis: Axis, values: List<Value> }

spec fn Column.is_from(self, bucket: Bucket) -> Bool {
  every value in @values {
    any sample in bucket.samples { sample.point[@axis] == value }
  }
}

fn Column.of(bucket: Bucket, axis: Axis) -> Column {
  claim result.is_from(bucket)

  Column { axis, values: bucket.samples.map(sample => sample.point[axis]).sorted() }
}

// From a blank to the highest value is more than an Int holds.
fn Column.spread(self) -> i128 { i128(@values[@values.size - 1]) - @values[0] }

// How many samples the emptier side of a line would get.
fn smaller_side(values: [Value], line: Value) -> Int {
  below = values.partition_point(value => value < line)
  min(below, values.size - below)
}

// The best of the lines that run between the bucket's samples, if any does. A line that leaves a
// third of them on each side is even enough. Among those, it cuts across the block's longest side,
// as a share of that scale's intervals, so that no measurement is favored.
fn old_line(columns: [Column], bucket: Bucket, layout: Layout) -> Line? {
  claim if result is some(line) { layout.has_line(line) }

  var best: Line? = none, best_score = (0, 0.0)
  for column in columns {
    Column { axis, values } = column
    scale = layout.scales[axis]
    between = scale.lines_within(values[0], values[values.size - 1])
    value = between.max_by(line => smaller_side(values, line)) else continue
    crossing = scale.lines_within(bucket.block.low[axis], bucket.block.high[axis])
    score = (
      min(smaller_side(values, value), values.size.ceil_div(3)),
      F64(crossing.size + 1) / F64(scale.starts.size),
    )
    if score > best_score { (best, best_score) = (Line { axis, value }, score) }
  }

  best
}

// When the samples are all in one cell, the cells that share their bucket are empty. This is a line
// that cuts some of those off, so that a search of them won't read the full bucket. It's none once
// the bucket has only that cell.
fn line_around_samples(bucket: Bucket, layout: Layout) -> Line? {
  claim if result is some(line) { layout.has_line(line) }

  point = bucket.samples.key_at(0).point
  for axis, scale in layout.scales {
    below = scale.lines_within(bucket.block.low[axis], point[axis])
    above = scale.lines_within(point[axis], bucket.block.high[axis])
    if (below.last() else above.first()) is some(value) { return Line { axis, value } }
  }

  none
}

// Normally the scale with the fewest lines gets the next, which keeps the scales even. But the
// directory's size is the product of theirs, so a crowded one keeps to a single scale while it can.
// That's one with many lines already, and with room for more between its values. The count is
// squared because each line also narrows the spread, which would otherwise cancel its lead.
fn Column.cost_of_new_line(self, layout: Layout, is_crowded: Bool) -> F64 {
  intervals = F64(layout.interval_count(@axis))
  if is_crowded { -intervals * intervals * F64(@spread()) } else { intervals }
}

// The value that divides these most evenly. They're in order, and not all the same.
fn median_line(values: [Value]) -> Value {
  require values.size > 0 and values[0] < values[values.size - 1]

  // The line is at one of the values, and leaves neither side empty.
  claim values.has(result) and values[0] < result

  values.filter(value => value > values[0]).max_by(value => smaller_side(values, value))
    else panic("the last value is above the first")
}
