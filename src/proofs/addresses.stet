// Proves that each cell has an address of its own, and keeps it when a line is drawn.
part of layout

// One scale's slabs have the ranks from 0 up, in some order.
spec fn are_ranked(slabs: [Slab], cell_count: Int) -> Bool {
  (every i in 0..slabs.size {
    0 <= slabs[i].rank < slabs.size and slabs[i].start < cell_count
  })
    and every j in 0..slabs.size {
      every i in 0..j { slabs[i].rank != slabs[j].rank }
    }
}

spec fn is_cell(slabs: [List<Slab>], cell: Cell) -> Bool {
  slabs.size == axis_count and every axis in 0..axis_count { 0 <= cell[axis] < slabs[axis].size }
}

spec fn newer(a: Slab, b: Slab) -> Slab {
  if b.start > a.start { b } else { a }
}

spec fn address_among(a: Slab, b: Slab, c: Slab, d: Slab) -> Int {
  opaque
  Slab { start, strides, .. } = newer(newer(newer(a, b), c), d)
  start + strides[0] * a.rank + strides[1] * b.rank + strides[2] * c.rank + strides[3] * d.rank
}

spec fn address_in(slabs: [List<Slab>], cell: Cell) -> Int {
  if not is_cell(slabs, cell) { return -1 }
  address_among(slabs[0][cell[0]], slabs[1][cell[1]], slabs[2][cell[2]], slabs[3][cell[3]])
}

spec fn gives_each_cell_its_own_address(slabs: [List<Slab>], cell_count: Int) -> Bool {
  opaque
  (every cell: Cell {
    if is_cell(slabs, cell) { 0 <= address_in(slabs, cell) < cell_count }
  })
    and every a: Cell {
      every b: Cell {
        if is_cell(slabs, a)
            and is_cell(slabs, b)
            and address_in(slabs, a) == address_in(slabs, b) {
          a == b
        }
      }
    }
}

// What's known when `slab` has been added for a new interval.
spec fn is_extended(
  before: [List<Slab>],
  after: [List<Slab>],
  axis: Axis,
  interval: Int,
  slab: Slab,
) -> Bool {
  before.size == axis_count
    and after.size == axis_count
    and 0 < interval <= before[axis].size
    and (every other in 0..axis_count { other == axis or after[other] == before[other] })
    and after[axis] == before[axis][..interval] + [slab] + before[axis][interval..]
    and (every other in 0..axis_count { are_ranked(before[other], slab.start) })
    and every other in 0..axis_count {
      slab.strides[other] == if other == axis { 0 } else { product(before, axis, other) }
    }
}

// The number of combinations of the first `count` scales' intervals, leaving one scale out.
spec fn product(slabs: [List<Slab>], axis: Axis, count: Int) -> Int {
  require slabs.size == axis_count

  factor(slabs, axis, count, 0) * factor(slabs, axis, count, 1) * factor(slabs, axis, count, 2)
    * factor(slabs, axis, count, 3)
}

spec fn factor(slabs: [List<Slab>], axis: Axis, count: Int, other: Axis) -> Int {
  require slabs.size == axis_count

  if other < count and other != axis { slabs[other].size } else { 1 }
}

// The cell that this one was, or was part of, before the interval was added.
spec fn former(cell: Cell, axis: Axis, interval: Int) -> Cell {
  require interval > 0

  var earlier = cell
  if cell[axis] >= interval { earlier[axis] = cell[axis] - 1 }
  earlier
}

proof fn older_cell_stays(
  before: [List<Slab>],
  after: [List<Slab>],
  axis: Axis,
  interval: Int,
  slab: Slab,
  cell: Cell,
) {
  require is_extended(before, after, axis, interval, slab),
    is_cell(after, cell),
    cell[axis] != interval
  claim is_cell(before, former(cell, axis, interval))
  claim address_in(after, cell) == address_in(before, former(cell, axis, interval))
}

spec fn three_digits(x: Int, y: Int, z: Int, x_count: Int, y_count: Int) -> Int {
  opaque
  x + x_count * y + x_count * y_count * z
}

proof fn digits_fit(x: Int, y: Int, z: Int, x_count: Int, y_count: Int, z_count: Int) {
  require 0 <= x < x_count, 0 <= y < y_count, 0 <= z < z_count
  claim 0 <= three_digits(x, y, z, x_count, y_count) < x_count * y_count * z_count
  claim three_digits(x, y, z, x_count, y_count) % x_count == x
  claim three_digits(x, y, z, x_count, y_count) / x_count % y_count == y
  claim three_digits(x, y, z, x_count, y_count) / x_count / y_count == z
}

spec fn others(axis: Axis) -> (Axis, Axis, Axis) {
  match axis {
    0 => (1, 2, 3)
    1 => (0, 2, 3)
    2 => (0, 1, 3)
    else => (0, 1, 2)
  }
}

proof fn new_cell_is_in_the_slab(
  before: [List<Slab>],
  after: [List<Slab>],
  axis: Axis,
  interval: Int,
  slab: Slab,
  cell: Cell,
) {
  require is_extended(before, after, axis, interval, slab),
    is_cell(after, cell),
    cell[axis] == interval

  spec x = others(axis).0
  spec y = others(axis).1
  spec z = others(axis).2
  spec offset = address_in(after, cell) - slab.start
  claim 0 <= offset < product(before, axis, axis_count)
  claim offset % before[x].size == before[x][cell[x]].rank
  claim offset / before[x].size % before[y].size == before[y][cell[y]].rank
  claim offset / before[x].size / before[y].size == before[z][cell[z]].rank

  prove newer(
    newer(newer(after[0][cell[0]], after[1][cell[1]]), after[2][cell[2]]),
    after[3][cell[3]],
  ) == slab

  prove offset == three_digits(
    before[x][cell[x]].rank,
    before[y][cell[y]].rank,
    before[z][cell[z]].rank,
    before[x].size,
    before[y].size,
  )

  digits_fit(
    before[x][cell[x]].rank,
    before[y][cell[y]].rank,
    before[z][cell[z]].rank,
    before[x].size,
    before[y].size,
    before[z].size,
  )
}

proof fn addresses_stay_apart(
  before: [List<Slab>],
  after: [List<Slab>],
  axis: Axis,
  interval: Int,
  slab: Slab,
  a: Cell,
  b: Cell,
) {
  require is_extended(before, after, axis, interval, slab),
    gives_each_cell_its_own_address(before, slab.start)
  require is_cell(after, a), is_cell(after, b), address_in(after, a) == address_in(after, b)
  claim a == b

  if a[axis] == interval {
    new_cell_is_in_the_slab(before, after, axis, interval, slab, a)
  } else {
    older_cell_stays(before, after, axis, interval, slab, a)
  }

  if b[axis] == interval {
    new_cell_is_in_the_slab(before, after, axis, interval, slab, b)
  } else {
    older_cell_stays(before, after, axis, interval, slab, b)
  }
}

proof fn extension_keeps_addresses_apart(
  before: [List<Slab>],
  after: [List<Slab>],
  axis: Axis,
  interval: Int,
  slab: Slab,
) {
  require is_extended(before, after, axis, interval, slab),
    gives_each_cell_its_own_address(before, slab.start)
  require slab.start > 0
  claim gives_each_cell_its_own_address(after, slab.start + product(before, axis, axis_count))

  prove every cell: Cell {
    if is_cell(after, cell) {
      0 <= address_in(after, cell) < slab.start + product(before, axis, axis_count)
    }
  } by {
    if cell[axis] == interval {
      new_cell_is_in_the_slab(before, after, axis, interval, slab, cell)
    } else {
      older_cell_stays(before, after, axis, interval, slab, cell)
    }
  }

  prove every a: Cell {
    every b: Cell {
      if is_cell(after, a) and is_cell(after, b) and address_in(after, a) == address_in(after, b) {
        a == b
      }
    }
  } by {
    addresses_stay_apart(before, after, axis, interval, slab, a, b)
  }
}
