fn flat(x: (Value, Value), y: (Value, Value)) -> Block {
  Block { low: [x.0, 0, y.0, 0], high: [x.1, 0, y.1, 0] }
}

// Every block of a 3 by 3 world.
fn small_blocks() -> List<Block> {
  ranges: List<(Value, Value)> = [(0, 0), (0, 1), (0, 2), (1, 1), (1, 2), (2, 2)]
  ranges.flat_map(x => ranges.map(y => flat(x, y)))
}

fn points_of(block: Block) -> Set<(Int, Int)> {
  var points = Set<(Int, Int)>()
  for x in block.low[0]..=block.high[0] {
    for y in block.low[2]..=block.high[2] { points.add((x, y)) }
  }

  points
}

test "two blocks join exactly when they're apart and together fill a block" {
  for a in small_blocks() {
    for b in small_blocks() {
      together = points_of(a).union(points_of(b))
      filled = small_blocks().filter(block => points_of(block) == together)
      if points_of(a).has_any(points_of(b)) or filled.is_empty() {
        expect a.join(b) is none
      } else {
        expect a.join(b) == filled[0]
      }
    }
  }
}

test "a point on a line goes above it" {
  (lower, upper) = everything.split(Line { axis: 1, value: 30 })
  expect lower.contains([0, 29, 0, max_value]) and not lower.contains([0, 30, 0, 0])
  expect upper.contains([0, 30, 0, max_value]) and not upper.contains([0, 29, 0, 0])
}
