import ./sample { Point, Sample }

fn bucket_of(points: [Point]) -> Bucket {
  var bucket = Bucket.empty(block.everything)
  for at, point in points { _ = bucket.add(Sample { label: "{at}", point }) }
  bucket
}

fn layout_of(lines: [(Axis, Value)]) -> Layout {
  Layout.of(lines.map(((axis, value)) => Line { axis, value }))
}

fn diagonal() -> Bucket { bucket_of([[10; 4], [20; 4], [30; 4], [40; 4]]) }

test median_line {
  [1, 2, 3, 4]       => 3
  [1, 1, 1, 1, 9]    => 9
  [1, 9, 9, 9, 9]    => 9
  [1, 5, 5, 5, 8, 9] => 8
}

test "a line that already runs between the samples is used before a new one is drawn" {
  expect choose(diagonal(), layout_of([(1, 15), (1, 25), (2, 35)]), 4)
    == :separate_cells(Line { axis: 1, value: 25 })
}

test "empty cells are cut off before a new line is drawn" {
  expect choose(diagonal(), layout_of([(1, 5), (1, 10), (1, 50)]), 4)
    == :separate_cells(Line { axis: 1, value: 10 })
  expect choose(diagonal(), layout_of([(3, 41), (3, 50)]), 4)
    == :separate_cells(Line { axis: 3, value: 41 })
}

// The part of the bucket that's in the cell of its samples.
fn in_one_cell(take bucket: Bucket, layout: Layout) -> Bucket {
  for line in layout.lines {
    if not bucket.block.is_crossed_by(line) { continue }
    (lower, upper) = bucket.split(line)
    bucket = if lower.samples.is_empty() { upper } else { lower }
  }

  bucket
}

test "a new line goes on the scale with the fewest, where the samples differ" {
  layout = layout_of([(0, 5), (1, 50), (3, 5), (3, 50)])
  expect choose(in_one_cell(diagonal(), layout), layout, 4) == :draw(Line { axis: 2, value: 30 })
  expect choose(in_one_cell(bucket_of([[7, 7, 7, 7], [7, 7, 7, 8]]), layout), layout, 4)
    == :draw(Line { axis: 3, value: 8 })
}

test "a crowded directory grows by as few cells as it can" {
  layout = layout_of(
    [(3, 9)] + [1, 2, 3].flat_map(value => List.filled_by(4, axis => (Axis(axis), Value(value))))
  )
  expect choose(in_one_cell(diagonal(), layout), layout, 1) == :draw(Line { axis: 3, value: 30 })
}

test "a crowded directory keeps to its busiest scale, though its cells are narrower there" {
  layout = layout_of(List.filled_by(99, at => (Axis(2), Value(1000 + at))))
  expect choose(in_one_cell(bucket_of([[0; 4], [0, 0, 2, 900]]), layout), layout, 1)
    == :draw(Line { axis: 2, value: 2 })
}

test "a directory is crowded once it has over 64 cells for each bucket" {
  line_count = each(63, 64)
  layout = layout_of(List.filled_by(line_count, at => (Axis(2), Value(1000 + at))))
  expect choose(in_one_cell(diagonal(), layout), layout, 1)
    == :draw(Line { axis: if line_count == 64 { 2 } else { 0 }, value: 30 })
}
