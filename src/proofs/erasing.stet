// The lemma that erasing idle lines moves no point to another bucket.
part of directory

// On the way from a point to the corner of its cell in `kept`, every line that's crossed is idle.
proof fn corner_has_the_same_owner(
  directory: Directory,
  records: Records,
  kept: Layout,
  erased: Set<Line>,
  point: Point,
) {
  require every line in erased { directory.is_idle(records, line) }
  require every line: Line {
    if directory.layout.has_line(line) and not erased.has(line) { kept.has_line(line) }
  }

  decreases point[0] + point[1] + point[2] + point[3] - 4 * sample.blank

  spec corner = kept.corner_at(kept.cell_at(point))
  claim directory.owner(records, point) == directory.owner(records, corner)

  if point == corner { return }
  axis: Axis = if point[0] != corner[0] {
    0
  } else if point[1] != corner[1] {
    1
  } else if point[2] != corner[2] {
    2
  } else {
    3
  }

  line = Line { axis, value: point[axis] }
  below = point_below(point, axis)
  prove not kept.has_line(line)
  layout.step_down(kept, point, line)
  layout.step_down(directory.layout, point, line)
  prove directory.owner(records, point) == directory.owner(records, below)
  corner_has_the_same_owner(directory, records, kept, erased, below)
}
