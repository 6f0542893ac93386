// Lemmas that each kind of change keeps a grid sound.
part of grid

proof fn bucket_has_whole_cells(grid: Grid, saved: Saved, point: Point, bucket: Bucket) {
  require grid.is_sound(saved),
    grid.bucket_in(saved, grid.owner(saved, point)) is some(held) and held.block == bucket.block
  claim grid.directory.layout.fits(bucket.block)

  cells = grid.directory.layout
  unfold grid.is_sound(saved)
  prove every other: Point {
    cells.touches(bucket.block, cells.cell_at(other)) == bucket.block.contains(other)
  } by {
    if bucket.block.contains(other) {
      layout.block_touches_its_cells(cells, bucket.block, other)
    } else {
      inside = cells.point_in(cells.cell_at(other), bucket.block)
      prove grid.owner(saved, inside) == grid.owner(saved, other)
      prove grid.covers(saved, grid.owner(saved, point), inside)
    }
  }
}

proof fn same_owners_and_buckets(earlier: Grid, later: Grid, saved: Saved) {
  require earlier.is_sound(saved), later.is_same_as(earlier, saved)
  claim later.is_reshaped_from(earlier, saved)
}

proof fn split_is_sound(
  earlier: Grid,
  later: Grid,
  saved: Saved,
  id: BucketId,
  upper_id: BucketId,
  whole: Bucket,
  lower: Bucket,
  upper: Bucket,
) {
  require earlier.is_sound(saved), are_halves_of(whole, lower, upper)
  require earlier.changed.has(id) and identical(earlier.changed[id], whole)
  require every point: Point { earlier.owner(saved, point) != upper_id }
  require every point: Point {
    later.owner(saved, point)
      == if upper.block.contains(point) { upper_id } else { earlier.owner(saved, point) }
  }

  require every other: BucketId {
    identical(
      later.changed.get(other),
      if other == upper_id {
        some(upper)
      } else if other == id {
        some(lower)
      } else {
        earlier.changed.get(other)
      },
    )
  }

  claim later.is_reshaped_from(earlier, saved)

  unfold earlier.is_sound(saved)
  prove earlier.owner(saved, whole.block.low) == id
  prove every point: Point {
    whole.block.contains(point) == (earlier.owner(saved, point) == id)
  } by {
    prove earlier.covers(saved, earlier.owner(saved, whole.block.low), point)
      == whole.block.contains(point)
  }

  prove lower.block.contains(lower.block.low) and upper.block.contains(upper.block.low)
  prove every other, bucket in later.changed { later.owner(saved, bucket.block.low) == other }
  prove later.is_sound(saved) by { unfold later.is_sound(saved) }
}

// The point's bucket gains or loses samples, and keeps its block.
proof fn refill_is_sound(
  earlier: Grid,
  later: Grid,
  saved: Saved,
  point: Point,
  found: Bucket,
  refilled: Bucket,
) {
  spec id = earlier.owner(saved, point)

  require earlier.is_sound(saved), later.directory.has_owners_of(earlier.directory, saved.records)
  require earlier.bucket_in(saved, id) is some(held) and identical(held, found),
    refilled.block == found.block
  require every other: BucketId {
    identical(
      later.changed.get(other),
      if other == id { some(refilled) } else { earlier.changed.get(other) },
    )
  }

  claim later.is_sound(saved) and (later.is_in_memory(saved) or not earlier.is_in_memory(saved))
  claim every sample: Sample {
    later.stores(saved, sample)
      == if earlier.owner(saved, sample.point) == id {
        refilled.samples.has(sample)
      } else {
        earlier.stores(saved, sample)
      }
  }

  unfold earlier.is_sound(saved)
  prove earlier.covers(saved, id, found.block.low)
  prove later.is_sound(saved) by { unfold later.is_sound(saved) }
}

proof fn bucket_has_its_block(grid: Grid, saved: Saved, point: Point, bucket: Bucket) {
  spec id = grid.owner(saved, point)

  require grid.is_sound(saved), grid.bucket_in(saved, id) is some(held) and identical(held, bucket)

  claim grid.has_bucket(saved, id, bucket)
  claim every other: Point {
    bucket.block.contains(other) == (grid.owner(saved, other) == id)
  }
}

proof fn bucket_has_its_samples(grid: Grid, saved: Saved, id: BucketId, bucket: Bucket) {
  require grid.is_sound(saved), any point: Point { grid.owner(saved, point) == id }
  require grid.bucket_in(saved, id) is some(held) and identical(held, bucket)
  claim every sample: Sample {
    bucket.samples.has(sample)
      == (grid.stores(saved, sample) and grid.owner(saved, sample.point) == id)
  }
}

proof fn merge_is_sound(
  earlier: Grid,
  later: Grid,
  saved: Saved,
  id: BucketId,
  neighbor: Neighbor,
  merged: Bucket,
) {
  require earlier.is_sound(saved), earlier.changed.has(id), neighbor.id != id
  require earlier.has_bucket(saved, neighbor.id, neighbor.bucket)
  require every point: Point {
    merged.block.contains(point)
      == (earlier.changed[id].block.contains(point) or neighbor.bucket.block.contains(point))
  }

  require every sample: Sample {
    merged.samples.has(sample)
      == (earlier.changed[id].samples.has(sample) or neighbor.bucket.samples.has(sample))
  }

  require every point: Point {
    later.owner(saved, point)
      == if neighbor.bucket.block.contains(point) { id } else { earlier.owner(saved, point) }
  }

  require every other: BucketId {
    identical(
      later.changed.get(other),
      if other == neighbor.id {
        none
      } else if other == id {
        some(merged)
      } else {
        earlier.changed.get(other)
      },
    )
  }

  claim later.is_reshaped_from(earlier, saved)

  unfold earlier.is_sound(saved)
  bucket_has_its_block(earlier, saved, earlier.changed[id].block.low, earlier.changed[id])
  bucket_has_its_block(earlier, saved, neighbor.bucket.block.low, neighbor.bucket)
  prove every sample: Sample { later.stores(saved, sample) == earlier.stores(saved, sample) } by {
    cases earlier.owner(saved, sample.point) == id
    cases earlier.owner(saved, sample.point) == neighbor.id
  }

  prove merged.block.contains(merged.block.low)
  prove every other, bucket in later.changed { later.owner(saved, bucket.block.low) == other }
  prove later.is_sound(saved) by { unfold later.is_sound(saved) }
}
