// Rectangular blocks of measurements. A bucket covers one, and a search asks for one.
import bytes { Bytes }
import ./sample { Axis, Point, Value, axis_count, blank, max_value }

// Both ends are included. The ends are values and not cell numbers, so a block stays as it is when
// a dividing line is drawn through it.
pub data Block { low: Point, high: Point }
  where every axis in 0..axis_count { low[axis] <= high[axis] }

pub Block is Bytes {
  version = 2

  // A block that reached the bottom of a scale still does.
  fn upgrade(take old: BlockV1) -> Block {
    var low = old.low
    for axis in 0..axis_count {
      if low[axis] == 0 { low[axis] = blank }
    }

    Block { low, high: old.high }
  }
}

// From before blanks, when each scale started at 0.
data BlockV1 { low: Point, high: Point }
  where every axis in 0..axis_count { low[axis] <= high[axis] }

pub BlockV1 is Bytes

// A dividing line. A point that's exactly on it belongs to the upper side.
pub data Line { axis: Axis, value: Value }

pub const everything = Block { low: [blank; axis_count], high: [max_value; axis_count] }

pub fn Block.around(point: Point) -> Block { Block { low: point, high: point } }

// All the points that are exactly on the line.
pub fn Line.plane(self) -> Block {
  claim every axis in 0..axis_count {
    (result.low[axis], result.high[axis])
      == if axis == @axis { (@value, @value) } else { (blank, max_value) }
  }

  var low = everything.low, high = everything.high
  low[@axis] = @value
  high[@axis] = @value
  Block { low, high }
}

pub fn Block.contains(self, point: Point) -> Bool {
  claim result == every axis in 0..axis_count { @low[axis] <= point[axis] <= @high[axis] }

  for axis in 0..axis_count {
    if point[axis] < @low[axis] or point[axis] > @high[axis] { return false }
  }

  true
}

pub fn Block.is_crossed_by(self, line: Line) -> Bool {
  @low[line.axis] < line.value <= @high[line.axis]
}

// The lines that the block ends at. It has none where it reaches the end of a scale.
pub fn Block.edges(self) -> List<Line> {
  var edges = List<Line>()
  for axis in 0..axis_count {
    if @low[axis] > blank { edges.push(Line { axis, value: @low[axis] }) }
    if @high[axis] < max_value { edges.push(Line { axis, value: @high[axis] + 1 }) }
  }

  edges
}

// A point that's just outside one of the block's edges.
pub fn Block.point_across(self, edge: Line) -> Point {
  var point = @low
  point[edge.axis] = if edge.value == @low[edge.axis] { edge.value - 1 } else { edge.value }
  point
}

// Returns the parts below and above the line.
pub fn Block.split(self, line: Line) -> (Block, Block) {
  require @is_crossed_by(line)
  claim every point: Point {
    result.0.contains(point) == (@contains(point) and point[line.axis] < line.value)
  }

  claim every point: Point {
    result.1.contains(point) == (@contains(point) and point[line.axis] >= line.value)
  }

  var lower_high = @high, upper_low = @low
  lower_high[line.axis] = line.value - 1
  upper_low[line.axis] = line.value
  (Block { low: @low, high: lower_high }, Block { low: upper_low, high: @high })
}

// Returns the block that the two make together, or none if they don't make one.
pub fn Block.join(self, other: Block) -> Block? {
  claim (result is not none) == any axis in 0..axis_count {
    @is_just_below(other, axis) or other.is_just_below(self, axis)
  }

  claim if result is some(joined) {
    every point: Point {
      joined.contains(point) == (@contains(point) or other.contains(point))
    }
  }

  for axis in 0..axis_count {
    if @is_just_below(other, axis) { return Block { low: @low, high: other.high } }
    if other.is_just_below(self, axis) { return Block { low: other.low, high: @high } }
  }

  none
}

// Whether the two have a whole face in common, with this block under it.
fn Block.is_just_below(self, other: Block, along: Axis) -> Bool {
  every axis in 0..axis_count {
    if axis == along {
      @high[axis] == other.low[axis] - 1
    } else {
      @low[axis] == other.low[axis] and @high[axis] == other.high[axis]
    }
  }
}

// A merge isn't refused without cause: whatever a line divides can be joined again.
pub proof fn halves_join_again(block: Block, line: Line) {
  require block.is_crossed_by(line)
  claim block.split(line).0.join(block.split(line).1) is not none
  claim block.split(line).1.join(block.split(line).0) is not none
}
