// One measurement's scale, cut into intervals by its dividing lines.
import ./sample { Value, blank }

// An interval runs from its start to just below the next one's. Each start but the first is a line.
pub type Scale { pub readonly starts: List<Value> }
  claim @starts.size > 0 and @starts[0] == blank
  claim every j in 0..@starts.size {
    every i in 0..j { @starts[i] < @starts[j] }
  }

pub fn Scale.new() -> Scale { Scale { starts: [blank] } }

pub fn Scale.interval_of(self, value: Value) -> Int {
  claim 0 <= result < @starts.size
  claim every i in 0..@starts.size { (@starts[i] <= value) == (i <= result) }

  @starts.partition_point(start => start <= value) - 1
}

// Draws a line, and returns the interval that starts at it.
pub fn Scale.divide(edit self, value: Value) -> Int {
  require @starts[@interval_of(value)] != value
  claim 0 < result < @starts.size and @starts[result] == value
  claim @starts == (old @starts)[..result] + [value] + (old @starts)[result..]
  claim every other: Value {
    @interval_of(other) == (old self).interval_of(other) + if other >= value { 1 } else { 0 }
  }

  interval = @interval_of(value) + 1
  @starts.insert(interval, value)
  interval
}

// The lines that have some of the range on each side.
pub fn Scale.lines_within(self, low: Value, high: Value) -> [Value] {
  require low <= high
  claim every line in result { @starts[@interval_of(line)] == line }

  @starts[@interval_of(low) + 1..@interval_of(high) + 1]
}

// A search looks at the intervals from that of its low end to that of its high end. No value in its
// range is in any other.
pub proof fn range_misses_no_value(scale: Scale, low: Value, value: Value, high: Value) {
  require low <= value <= high
  claim scale.interval_of(low) <= scale.interval_of(value) <= scale.interval_of(high)
}

test "lines cut a scale into intervals" {
  var scale = Scale.new()
  expect scale.divide(50) == 1 and scale.divide(20) == 1 and scale.divide(70) == 3
  expect [0, 19, 20, 49, 50, 999].map(value => scale.interval_of(value)) == [0, 0, 1, 1, 2, 3]
  expect scale.lines_within(20, 70) == [50, 70] and scale.lines_within(20, 49).is_empty()
}
