// Lemmas about which cells a point, a block and a line have.
part of layout

// Every cell has a place in the directory, which it shares with no other.
pub proof fn cells_have_their_own_addresses(layout: Layout, a: Cell, b: Cell) {
  require layout.has_cell(a), layout.has_cell(b)
  claim 0 <= layout.address_of(a) < layout.cell_count
  claim (layout.address_of(a) == layout.address_of(b)) == (a == b)
}

pub proof fn block_touches_its_cells(layout: Layout, block: Block, point: Point) {
  require block.contains(point)
  claim layout.touches(block, layout.cell_at(point))

  prove every axis in 0..axis_count {
    layout.scales[axis].interval_of(block.low[axis])
      <= layout.scales[axis].interval_of(point[axis])
      <= layout.scales[axis].interval_of(block.high[axis])
  }
}

pub proof fn upper_part_fits(layout: Layout, block: Block, line: Line, upper: Block) {
  require layout.fits(block), layout.has_line(line)
  require every point: Point {
    upper.contains(point) == (block.contains(point) and point[line.axis] >= line.value)
  }

  claim layout.fits(upper)

  prove every point: Point {
    layout.touches(upper, layout.cell_at(point)) == upper.contains(point)
  } by {
    if upper.contains(point) { block_touches_its_cells(layout, upper, point) }
  }
}

pub proof fn plane_touches_one_slab(layout: Layout, line: Line) {
  claim every cell: Cell {
    layout.touches(line.plane(), cell)
      == (layout.has_cell(cell)
        and cell[line.axis] == layout.scales[line.axis].interval_of(line.value))
  }

  prove every axis in 0..axis_count {
    layout.scales[axis].interval_of(blank) == 0
      and layout.scales[axis].interval_of(max_value) == layout.scales[axis].starts.size - 1
  }
}

// A step down changes a point's cell only at a line.
pub proof fn step_down(layout: Layout, point: Point, line: Line) {
  require point[line.axis] == line.value

  spec cell = layout.cell_at(point)
  claim cell[line.axis] == layout.scales[line.axis].interval_of(line.value)
  claim layout.cell_at(point_below(point, line.axis))
    == if line.value > blank and layout.has_line(line) {
      layout.kept_half(cell, line)
    } else {
      cell
    }

  scale = layout.scales[line.axis]
  if line.value > blank {
    prove scale.interval_of(line.value - 1)
      == scale.interval_of(line.value) - if layout.has_line(line) { 1 } else { 0 }
  }
}
