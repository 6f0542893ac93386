// The cells that the four scales make, and where each one is in the directory.
//
// The directory is an extendible array. A new line adds one slab of cells at its end, for every
// combination of the new interval with the other scales' intervals, and no older cell moves. So a
// cell is in the newest of its four intervals' slabs.
import ./block { Block, Line }
import ./sample { Axis, Point, axis_count }
import ./scale { Scale }

// An interval of each scale.
pub type Cell = [Int; axis_count]

// - `start`: the address of its first cell.
// - `rank`: how many of its scale's intervals are older. Unlike a position, that never changes.
// - `strides`: how far apart its cells are for each step in another scale's rank.
data Slab { start: Int, rank: Int, strides: [Int; axis_count] }

// `lines` are in the order they were drawn, which is all that it takes to make the rest again.
pub type Layout {
  pub readonly lines: List<Line>,
  pub readonly scales: List<Scale>,
  pub readonly cell_count: Int,
  slabs: List<List<Slab>>,
}
  claim @scales.size == axis_count

pub fn Layout.of(lines: [Line]) -> Layout {
  var layout = Layout {
    lines: [],
    scales: List.filled(axis_count, Scale.new()),
    cell_count: 1,
    slabs: List.filled_by(axis_count, _ => [Slab { start: 0, rank: 0, strides: [0; axis_count] }]),
  }

  for line in lines { layout.draw(line) }
  layout
}

pub spec fn Layout.has_cell(self, cell: Cell) -> Bool {
  every axis in 0..axis_count { 0 <= cell[axis] < @scales[axis].starts.size }
}

pub fn Layout.interval_count(self, axis: Axis) -> Int { @scales[axis].starts.size }

pub fn Layout.has_line(self, line: Line) -> Bool {
  scale = @scales[line.axis]
  scale.starts[scale.interval_of(line.value)] == line.value
}

pub fn Layout.draw(edit self, line: Line) {
  var strides = [0; axis_count], slab_size = 1
  for axis in 0..axis_count {
    if axis == line.axis { continue }
    strides[axis] = slab_size
    slab_size *= @interval_count(axis)
  }

  slab = Slab { start: @cell_count, rank: @interval_count(line.axis), strides }

  // allow(slow-guard): one binary search checks that the line is new.
  interval = @scales[line.axis].divide(line.value)
  @slabs[line.axis].insert(interval, slab)
  @cell_count += slab_size
  @lines.push(line)
}

pub fn Layout.address(self, cell: Cell) -> Int {
  var newest = 0
  for axis in 1..axis_count {
    if @slabs[axis][cell[axis]].start > @slabs[newest][cell[newest]].start { newest = axis }
  }

  slab = @slabs[newest][cell[newest]]
  var address = slab.start
  for axis in 0..axis_count {
    address += slab.strides[axis] * @slabs[axis][cell[axis]].rank
  }

  address
}

pub fn Layout.cell_of(self, point: Point) -> Cell {
  claim every axis in 0..axis_count { result[axis] == @scales[axis].interval_of(point[axis]) }

  var cell = [0; axis_count]
  for axis in 0..axis_count { cell[axis] = @scales[axis].interval_of(point[axis]) }
  cell
}

// The lowest point of a cell.
pub fn Layout.corner_of(self, cell: Cell) -> Point {
  proved require @has_cell(cell)
  claim @cell_of(result) == cell

  var point: Point = [0; axis_count]
  for axis in 0..axis_count { point[axis] = @scales[axis].starts[cell[axis]] }
  point
}

// Every cell that has a point of the block.
pub fn Layout.cells_of(self, block: Block) -> Cells {
  claim every cell: Cell {
    result.has(cell) == is_between(@cell_of(block.low), cell, @cell_of(block.high))
  }

  first = @cell_of(block.low)
  Cells { first, last: @cell_of(block.high), upcoming: first }
}

pub spec fn is_between(first: Cell, cell: Cell, last: Cell) -> Bool {
  every axis in 0..axis_count { first[axis] <= cell[axis] <= last[axis] }
}

pub type Cells { first: Cell, last: Cell, upcoming: Cell? }
  claim if @upcoming is some(cell) { is_between(@first, cell, @last) }

// Whether this cell is still to come.
pub spec fn Cells.has(self, cell: Cell) -> Bool {
  next = @upcoming else return false
  is_between(@first, cell, @last)
    and (next[3], next[2], next[1], next[0]) <= (cell[3], cell[2], cell[1], cell[0])
}

pub Cells is Iterator {
  // It counts as an odometer does.
  fn next(edit self) -> Cell? {
    // Each cell comes once, and none is skipped.
    claim every cell: Cell { (old self).has(cell) == (result == cell or @has(cell)) }
    claim if result is some(cell) {
      not @has(cell)
    } else {
      every cell: Cell { not @has(cell) }
    }

    current = try @upcoming.take()
    var following = current
    for axis in 0..axis_count {
      if following[axis] < @last[axis] {
        following[axis] += 1
        @upcoming = following
        break
      }

      following[axis] = @first[axis]
    }

    current
  }
}
