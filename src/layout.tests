type SmallValue = Int where 0 <= it <= 5
type Drawn = List<(Axis, SmallValue)> where it.size <= 14

fn distinct_lines(drawn: Drawn) -> List<Line> {
  Set.of(drawn.map(((axis, value)) => Line { axis, value })).keys()
}

test "every cell has an address of its own, and none is wasted" (drawn: Drawn) {
  layout = Layout.of(distinct_lines(drawn))
  addresses = layout.cells_of(block.everything).map(cell => layout.address(cell))
  expect addresses.sorted() == List.filled_by(layout.cell_count, address => address)
}

test "a new line moves no older cell" (drawn: Drawn, axis: Axis) {
  before = Layout.of(distinct_lines(drawn).map(line => Line { ..line, value: 2 * line.value }))
  var after = copy before
  after.draw(Line { axis, value: 5 })
  for cell in before.cells_of(block.everything) {
    expect after.address(after.cell_of(before.corner_of(cell))) == before.address(cell)
  }
}

test "a block's cells are those that it touches" {
  layout = Layout.of([(0, 10), (0, 20), (3, 5)].map(((axis, value)) => Line { axis, value }))
  expect layout.cells_of(Block { low: [10, 0, 0, 4], high: [20, 9, 9, 5] }).list()
    == [[1, 0, 0, 0], [2, 0, 0, 0], [1, 0, 0, 1], [2, 0, 0, 1]]
  expect layout.cells_of(Block.around([19, 0, 0, 4])).list() == [[1, 0, 0, 0]]
}

test "the rows along any axis have each cell's address" (drawn: Drawn, axis: Axis) {
  layout = Layout.of(distinct_lines(drawn))
  expect layout.rows(axis).count() * layout.interval_count(axis) == layout.cell_count
  for cell in layout.cells_of(block.everything) {
    expect layout.row_addresses(cell, axis)[cell[axis]] == layout.address(cell)
  }
}
