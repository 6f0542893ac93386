// What the commands tell the user.
import ./block { Block }
import ./grid { BucketRead, Found, Grid, Reshaping }
import ./range { Range }
import ./sample { Measurement, value_text }

fn samples(count: Int) -> Text { count.with_noun("sample", "samples") }
fn buckets(count: Int) -> Text { count.with_noun("bucket", "buckets") }
fn merges(count: Int) -> Text { count.with_noun("merge", "merges") }
fn lines(count: Int) -> Text { count.with_noun("line", "lines") }

pub fn added(new_count: Int, repeated_count: Int, reshaping: Reshaping) -> Text {
  var parts: List<Text> = ["added {samples(new_count)}"]
  if repeated_count > 0 {
    parts.push("skipped {repeated_count.with_commas()} already stored")
  }

  summary(parts, reshaping)
}

pub fn updated(changed_count: Int, unchanged_count: Int, reshaping: Reshaping) -> Text {
  var parts: List<Text> = ["updated {samples(changed_count)}"]
  if unchanged_count > 0 { parts.push("{unchanged_count.with_commas()} unchanged") }
  summary(parts, reshaping)
}

pub fn deleted(count: Int, reshaping: Reshaping) -> Text {
  summary(["deleted {samples(count)}"], reshaping)
}

// One line, with what happened to the samples and then to the grid.
fn summary(take parts: List<Text>, reshaping: Reshaping) -> Text {
  if reshaping.splits > 0 { parts.push("split {buckets(reshaping.splits)}") }
  if reshaping.lines_drawn > 0 { parts.push("drew {lines(reshaping.lines_drawn)}") }
  if reshaping.merges > 0 { parts.push("made {merges(reshaping.merges)}") }
  if reshaping.merges_refused > 0 {
    parts.push("refused {merges(reshaping.merges_refused)} that wouldn't be rectangular")
  }

  if reshaping.lines_erased > 0 { parts.push("erased {lines(reshaping.lines_erased)}") }
  if reshaping.is_redrawn { parts.push("redrew the grid from the samples that are left") }
  "{parts.join(", ")}\n"
}

pub fn searched(found: Found, bucket_count: Int, lists_buckets: Bool) -> Text {
  var text = "found {samples(found.samples.size)}, "
    + "read {found.buckets_read.size.with_commas()} of {buckets(bucket_count)}"
  if lists_buckets {
    for read in found.buckets_read { text.add("\n{bucket_line(read)}") }
  }

  text
}

fn bucket_line(read: BucketRead) -> Text {
  "bucket {read.id}: {read.match_count} of {samples(read.sample_count)} in {block_text(read.block)}"
}

// No depth is blank, so that scale is shown from 0.
fn block_text(block: Block) -> Text {
  var parts = List<Text>()
  for axis, measurement in Measurement.all {
    range = Range { low: max(block.low[axis], measurement.lowest), high: block.high[axis] }
    parts.push("{measurement.name} {range}")
  }

  parts.join(", ")
}

pub fn shape(grid: Grid) -> Text {
  layout = grid.layout()
  var text = "{samples(grid.sample_count)} in {buckets(grid.bucket_count)} "
    + "of capacity {grid.capacity.with_commas()}, "
    + "over {layout.cell_count.with_noun("cell", "cells")}\n"
  for axis, measurement in Measurement.all {
    values = layout.scales[axis].starts[1..].map(value => value_text(value))
    text.add(
      "{measurement.name} lines: {if values.is_empty() { "none" } else { values.join(" ") }}\n"
    )
  }

  text
}
