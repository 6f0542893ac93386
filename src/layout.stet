// The cells that the four scales make, and where each one is in the directory.
//
// The directory is an extendible array. A new line adds one slab of cells at its end, for every
// combination of the new interval with the other scales' intervals, and no older cell moves. So a
// cell is in the newest of its four intervals' slabs.
part proofs/addresses, proofs/cells

import ./block { Block, Line }
import ./sample { Axis, Point, Value, axis_count, blank, max_value }
import ./scale { Scale }

// An interval of each scale.
pub type Cell = [Int; axis_count]

// - `start`: the address of its first cell.
// - `rank`: how many of its scale's intervals are older. Unlike a position, that never changes.
// - `strides`: how far apart its cells are for each step in another scale's rank.
data Slab { start: Int, rank: Int, strides: [Int; axis_count] }

// `lines` are in the order they were drawn, which is all that it takes to make the rest again.
pub type Layout {
  pub readonly lines: List<Line>,
  pub readonly scales: List<Scale>,
  pub readonly cell_count: Int,
  slabs: List<List<Slab>>,
}
  claim @cell_count > 0 and @scales.size == axis_count and @slabs.size == axis_count
  claim every axis in 0..axis_count { @slabs[axis].size == @scales[axis].starts.size }
  claim every axis in 0..axis_count { are_ranked(@slabs[axis], @cell_count) }
  // The list of lines, which is what's saved, agrees with the scales.
  claim are_lines_of(@lines, @scales)
  claim gives_each_cell_its_own_address(@slabs, @cell_count)

spec fn are_lines_of(lines: [Line], scales: [Scale]) -> Bool {
  opaque
  scales.size == axis_count and every line: Line {
    scales[line.axis].starts.has(line.value) == (line.value == blank or lines.has(line))
  }
}

pub fn Layout.of(lines: [Line]) -> Layout {
  claim result.lines == lines

  var layout = Layout {
    lines: [],
    scales: List.filled(axis_count, Scale.new()),
    cell_count: 1,
    slabs: List.filled_by(axis_count, _ => [Slab { start: 0, rank: 0, strides: [0; axis_count] }]),
  }

  for line in lines { layout.draw(line) }
  layout
}

pub spec fn Layout.has_cell(self, cell: Cell) -> Bool {
  every axis in 0..axis_count { 0 <= cell[axis] < @scales[axis].starts.size }
}

// What `cell_of` and `address` work out.
pub spec fn Layout.cell_at(self, point: Point) -> Cell {
  claim @has_cell(result)

  [
    @scales[0].interval_of(point[0]),
    @scales[1].interval_of(point[1]),
    @scales[2].interval_of(point[2]),
    @scales[3].interval_of(point[3]),
  ]
}

pub spec fn Layout.address_of(self, cell: Cell) -> Int {
  opaque
  address_in(@slabs, cell)
}

pub fn Layout.interval_count(self, axis: Axis) -> Int { @scales[axis].starts.size }

pub fn Layout.has_line(self, line: Line) -> Bool {
  claim result == @scales[line.axis].starts.has(line.value)
  claim result == (line.value == blank or @lines.has(line))

  scale = @scales[line.axis]
  scale.starts[scale.interval_of(line.value)] == line.value
}

// The cell that has this one's old address, just after the line has been drawn.
pub spec fn Layout.kept_half(self, cell: Cell, line: Line) -> Cell {
  var half = cell
  interval = @scales[line.axis].interval_of(line.value)
  if cell[line.axis] == interval { half[line.axis] = interval - 1 }
  half
}

pub fn Layout.draw(edit self, line: Line) {
  claim @has_line(line) and line.value > blank and @lines == old @lines + [line]

  // A cell that the line cuts leaves its address to its lower half. No other cell moves.
  claim every point: Point {
    @address_of(@kept_half(@cell_at(point), line))
      == (old self).address_of((old self).cell_at(point))
  }

  var strides = [0; axis_count], slab_size = 1
  for axis in 0..axis_count {
    invariant slab_size == product(@slabs, line.axis, axis) and slab_size > 0

    if axis == line.axis { continue }
    strides[axis] = slab_size
    slab_size *= @interval_count(axis)
  }

  slab = Slab { start: @cell_count, rank: @interval_count(line.axis), strides }

  // allow(slow-guard): one binary search checks that the line is new.
  interval = @scales[line.axis].divide(line.value)
  @slabs[line.axis].insert(interval, slab)
  @cell_count += slab_size
  @lines.push(line)
  prove are_lines_of(@lines, @scales)
  proof extension_keeps_addresses_apart(old @slabs, @slabs, line.axis, interval, slab)
  prove @scales[line.axis].interval_of(line.value) == interval
  prove every point: Point {
    @address_of(@kept_half(@cell_at(point), line))
      == (old self).address_of((old self).cell_at(point))
  } by {
    half = @kept_half(@cell_at(point), line)
    prove former(half, line.axis, interval) == (old self).cell_at(point)
    older_cell_stays(old @slabs, @slabs, line.axis, interval, slab, half)
  }
}

pub fn Layout.address(self, cell: Cell) -> Int {
  claim @has_cell(cell) and result == @address_of(cell)

  address_from(@slabs[0][cell[0]], @slabs[1][cell[1]], @slabs[2][cell[2]], @slabs[3][cell[3]])
}

inline fn address_from(a: Slab, b: Slab, c: Slab, d: Slab) -> Int {
  claim result == address_among(a, b, c, d)

  var newest = a
  if b.start > newest.start { newest = b }
  if c.start > newest.start { newest = c }
  if d.start > newest.start { newest = d }
  Slab { start, strides, .. } = newest
  start + strides[0] * a.rank + strides[1] * b.rank + strides[2] * c.rank + strides[3] * d.rank
}

// A row is the cells that differ only in their interval on one axis. A swollen directory has a
// hundred million cells, and it's three times as fast to go through them a row at a time.
pub spec fn in_row(cell: Cell, axis: Axis, interval: Int) -> Cell {
  var moved = cell
  moved[axis] = interval
  moved
}

// The axis whose rows are longest.
pub fn Layout.longest_axis(self) -> Axis {
  @scales.find_max_by(scale => scale.starts.size) else panic("there are scales")
}

// The first cell of each row.
pub fn Layout.rows(self, axis: Axis) -> Cells {
  claim every cell: Cell { result.has(cell) == (@has_cell(cell) and cell[axis] == 0) }

  bottom = Line { axis, value: blank }
  proof plane_touches_one_slab(self, bottom)
  @cells_of(bottom.plane())
}

// Each axis has its own loop, so that the other three slabs are only looked up once.
pub fn Layout.row_addresses(self, cell: Cell, axis: Axis) -> List<Int> {
  claim @has_cell(cell) and result.size == @interval_count(axis)
  claim every interval, address in result { address == @address_of(in_row(cell, axis, interval)) }

  (a, b, c, d) = (@slabs[0][cell[0]], @slabs[1][cell[1]], @slabs[2][cell[2]], @slabs[3][cell[3]])
  match axis {
    0 => @slabs[0].map(slab => address_from(slab, b, c, d))
    1 => @slabs[1].map(slab => address_from(a, slab, c, d))
    2 => @slabs[2].map(slab => address_from(a, b, slab, d))
    else => @slabs[3].map(slab => address_from(a, b, c, slab))
  }
}

pub fn Layout.cell_of(self, point: Point) -> Cell {
  claim result == @cell_at(point)

  var cell = [0; axis_count]
  for axis in 0..axis_count { cell[axis] = @scales[axis].interval_of(point[axis]) }
  cell
}

pub spec fn Layout.corner_at(self, cell: Cell) -> Point {
  require @has_cell(cell)

  [
    @scales[0].starts[cell[0]],
    @scales[1].starts[cell[1]],
    @scales[2].starts[cell[2]],
    @scales[3].starts[cell[3]],
  ]
}

// The lowest point of a cell.
pub fn Layout.corner_of(self, cell: Cell) -> Point {
  proved require @has_cell(cell)
  claim result == @corner_at(cell) and @cell_at(result) == cell

  var point: Point = [0; axis_count]
  for axis in 0..axis_count { point[axis] = @scales[axis].starts[cell[axis]] }
  point
}

// Whether the cell has a point of the block.
pub spec fn Layout.touches(self, block: Block, cell: Cell) -> Bool {
  is_between(@cell_at(block.low), cell, @cell_at(block.high))
}

// Whether the block is made of whole cells.
pub spec fn Layout.fits(self, block: Block) -> Bool {
  opaque
  every point: Point { @touches(block, @cell_at(point)) == block.contains(point) }
}

pub spec fn point_below(point: Point, axis: Axis) -> Point {
  var below = point
  below[axis] = max(point[axis] - 1, blank)
  below
}

// The lowest point that's in both.
pub spec fn Layout.point_in(self, cell: Cell, block: Block) -> Point {
  require @touches(block, cell)
  claim block.contains(result) and @cell_at(result) == cell

  [
    max(@scales[0].starts[cell[0]], block.low[0]),
    max(@scales[1].starts[cell[1]], block.low[1]),
    max(@scales[2].starts[cell[2]], block.low[2]),
    max(@scales[3].starts[cell[3]], block.low[3]),
  ]
}

// Every cell that has a point of the block.
pub fn Layout.cells_of(self, block: Block) -> Cells {
  claim every cell: Cell { result.has(cell) == @touches(block, cell) }

  first = @cell_of(block.low)
  Cells { first, last: @cell_of(block.high), upcoming: first }
}

spec fn is_between(first: Cell, cell: Cell, last: Cell) -> Bool {
  every axis in 0..axis_count { first[axis] <= cell[axis] <= last[axis] }
}

pub type Cells { first: Cell, last: Cell, upcoming: Cell? }
  claim if @upcoming is some(cell) { is_between(@first, cell, @last) }

// Whether this cell is still to come.
pub spec fn Cells.has(self, cell: Cell) -> Bool {
  next = @upcoming else return false
  is_between(@first, cell, @last)
    and (next[3], next[2], next[1], next[0]) <= (cell[3], cell[2], cell[1], cell[0])
}

pub Cells is Iterator {
  // It counts as an odometer does.
  fn next(edit self) -> Cell? {
    // Each cell comes once, and none is skipped.
    claim every cell: Cell { (old self).has(cell) == (result == cell or @has(cell)) }
    claim if result is some(cell) {
      not @has(cell)
    } else {
      every cell: Cell { not @has(cell) }
    }

    current = try @upcoming.take()
    var following = current
    for axis in 0..axis_count {
      if following[axis] < @last[axis] {
        following[axis] += 1
        @upcoming = following
        break
      }

      following[axis] = @first[axis]
    }

    current
  }
}
