// What it means for a grid to be right, in the words that its claims use.
part of grid

// What the pager might hold. A claim is about any that agrees with the pager's answers.
spec data Saved { records: Records, buckets: SpecMap<BucketId, Bucket> }

spec fn reads_agree_with(saved: Saved) -> Bool {
  pager_holds(saved.records)
    and every Pager.load<Bucket>(_, id) returned bucket {
      saved.buckets.get(id) is some(held) and identical(held, bucket)
    }
}

spec fn Grid.owner(self, saved: Saved, point: Point) -> BucketId {
  @directory.owner(saved.records, point)
}

spec fn Grid.bucket_in(self, saved: Saved, id: BucketId) -> Bucket? {
  if @changed.has(id) { @changed.get(id) } else { saved.buckets.get(id) }
}

spec fn Grid.covers(self, saved: Saved, id: BucketId, point: Point) -> Bool {
  @bucket_in(saved, id) is some(bucket) and bucket.block.contains(point)
}

// The points that the directory sends to a bucket are exactly those of its rectangular block.
spec fn Grid.is_sound(self, saved: Saved) -> Bool {
  opaque
  (every id, bucket in @changed { @owner(saved, bucket.block.low) == id }) and every point: Point {
    every other: Point {
      @covers(saved, @owner(saved, point), other) == (@owner(saved, other) == @owner(saved, point))
    }
  }
}

// In a sound grid, this is the only bucket that could have the sample.
spec fn Grid.stores(self, saved: Saved, sample: Sample) -> Bool {
  @bucket_in(saved, @owner(saved, sample.point)) is some(bucket) and bucket.samples.has(sample)
}

spec fn is_asked_for(query: Query, sample: Sample) -> Bool {
  (every axis in 0..4 {
    query.ranges.low[axis] <= sample.point[axis] <= query.ranges.high[axis]
  }) and (query.label is none or query.label == sample.label)
}

spec fn Grid.is_needed(self, saved: Saved, query: Query, read: BucketRead) -> Bool {
  @bucket_in(saved, read.id) is some(bucket)
    and bucket.block == read.block
    and any point: Point { query.ranges.contains(point) and read.block.contains(point) }
}

// Whether every bucket has been changed, so that none has to be read.
spec fn Grid.is_in_memory(self, saved: Saved) -> Bool {
  every point: Point { @changed.has(@owner(saved, point)) }
}

// Whether none of the pages that the pager has handed out is a saved bucket that the grid needs.
spec fn Grid.gets_unused_pages(self, saved: Saved) -> Bool {
  @is_in_memory(saved) or every Pager.allocate(_) returned id { not saved.buckets.has(id) }
}

// Whether this grid is sound, and stores just the samples that the earlier one did.
spec fn Grid.is_reshaped_from(self, earlier: Grid, saved: Saved) -> Bool {
  @is_sound(saved)
    and (every sample: Sample { @stores(saved, sample) == earlier.stores(saved, sample) })
    and (@is_in_memory(saved) or not earlier.is_in_memory(saved))
}

proof fn bucket_has_whole_cells(grid: Grid, saved: Saved, point: Point, bucket: Bucket) {
  require grid.is_sound(saved),
    grid.bucket_in(saved, grid.owner(saved, point)) is some(held) and held.block == bucket.block
  claim grid.directory.layout.fits(bucket.block)

  cells = grid.directory.layout
  unfold grid.is_sound(saved)
  prove every other: Point {
    cells.touches(bucket.block, cells.cell_at(other)) == bucket.block.contains(other)
  } by {
    if bucket.block.contains(other) {
      layout.block_touches_its_cells(cells, bucket.block, other)
    } else {
      inside = cells.point_in(cells.cell_at(other), bucket.block)
      prove grid.owner(saved, inside) == grid.owner(saved, other)
      prove grid.covers(saved, grid.owner(saved, point), inside)
    }
  }
}

proof fn same_owners_and_buckets(earlier: Grid, later: Grid, saved: Saved) {
  require earlier.is_sound(saved), later.is_same_as(earlier, saved)
  claim later.is_reshaped_from(earlier, saved)
}

// Whether the two buckets share out the whole one's points and samples.
spec fn are_halves_of(whole: Bucket, a: Bucket, b: Bucket) -> Bool {
  (every point: Point {
    whole.block.contains(point) == (a.block.contains(point) or b.block.contains(point))
      and not (a.block.contains(point) and b.block.contains(point))
  })
    and every sample: Sample {
      whole.samples.has(sample) == (a.samples.has(sample) or b.samples.has(sample))
    }
}

proof fn split_is_sound(
  earlier: Grid,
  later: Grid,
  saved: Saved,
  id: BucketId,
  upper_id: BucketId,
  whole: Bucket,
  lower: Bucket,
  upper: Bucket,
) {
  require earlier.is_sound(saved), are_halves_of(whole, lower, upper)
  require earlier.changed.has(id) and identical(earlier.changed[id], whole)
  require every point: Point { earlier.owner(saved, point) != upper_id }
  require every point: Point {
    later.owner(saved, point)
      == if upper.block.contains(point) { upper_id } else { earlier.owner(saved, point) }
  }

  require every other: BucketId {
    identical(
      later.changed.get(other),
      if other == upper_id {
        some(upper)
      } else if other == id {
        some(lower)
      } else {
        earlier.changed.get(other)
      },
    )
  }

  claim later.is_reshaped_from(earlier, saved)

  unfold earlier.is_sound(saved)
  prove earlier.owner(saved, whole.block.low) == id
  prove every point: Point {
    whole.block.contains(point) == (earlier.owner(saved, point) == id)
  } by {
    prove earlier.covers(saved, earlier.owner(saved, whole.block.low), point)
      == whole.block.contains(point)
  }

  prove lower.block.contains(lower.block.low) and upper.block.contains(upper.block.low)
  prove every other, bucket in later.changed { later.owner(saved, bucket.block.low) == other }
  prove later.is_sound(saved) by { unfold later.is_sound(saved) }
}

// Whether this grid is sound, and stores just the earlier one's samples and these.
spec fn Grid.has_added(self, samples: [Sample], earlier: Grid, saved: Saved) -> Bool {
  @is_sound(saved)
    and (every sample: Sample {
      @stores(saved, sample) == (earlier.stores(saved, sample) or samples.has(sample))
    })
    and (@is_in_memory(saved) or not earlier.is_in_memory(saved))
}

// The point's bucket gains or loses samples, and keeps its block.
proof fn refill_is_sound(
  earlier: Grid,
  later: Grid,
  saved: Saved,
  point: Point,
  found: Bucket,
  refilled: Bucket,
) {
  spec id = earlier.owner(saved, point)

  require earlier.is_sound(saved), later.directory.has_owners_of(earlier.directory, saved.records)
  require earlier.bucket_in(saved, id) is some(held) and identical(held, found),
    refilled.block == found.block
  require every other: BucketId {
    identical(
      later.changed.get(other),
      if other == id { some(refilled) } else { earlier.changed.get(other) },
    )
  }

  claim later.is_sound(saved) and (later.is_in_memory(saved) or not earlier.is_in_memory(saved))
  claim every sample: Sample {
    later.stores(saved, sample)
      == if earlier.owner(saved, sample.point) == id {
        refilled.samples.has(sample)
      } else {
        earlier.stores(saved, sample)
      }
  }

  unfold earlier.is_sound(saved)
  prove earlier.covers(saved, id, found.block.low)
  prove later.is_sound(saved) by { unfold later.is_sound(saved) }
}

spec fn Grid.is_new(self, saved: Saved) -> Bool {
  @is_sound(saved) and @is_in_memory(saved) and every sample: Sample { not @stores(saved, sample) }
}

// Whether the two differ only in their lines, their counts and the pages that they've read.
spec fn Grid.is_same_as(self, earlier: Grid, saved: Saved) -> Bool {
  identical(@changed, earlier.changed)
    and @directory.has_owners_of(earlier.directory, saved.records)
}

// Whether the directory uses this bucket.
spec fn Grid.has_bucket(self, saved: Saved, id: BucketId, bucket: Bucket) -> Bool {
  @bucket_in(saved, id) is some(held)
    and identical(held, bucket)
    and @owner(saved, bucket.block.low) == id
}

proof fn bucket_has_its_block(grid: Grid, saved: Saved, point: Point, bucket: Bucket) {
  spec id = grid.owner(saved, point)

  require grid.is_sound(saved), grid.bucket_in(saved, id) is some(held) and identical(held, bucket)

  claim grid.has_bucket(saved, id, bucket)
  claim every other: Point {
    bucket.block.contains(other) == (grid.owner(saved, other) == id)
  }
}

proof fn merge_is_sound(
  earlier: Grid,
  later: Grid,
  saved: Saved,
  id: BucketId,
  neighbor: Neighbor,
  merged: Bucket,
) {
  require earlier.is_sound(saved), earlier.changed.has(id), neighbor.id != id
  require earlier.has_bucket(saved, neighbor.id, neighbor.bucket)
  require every point: Point {
    merged.block.contains(point)
      == (earlier.changed[id].block.contains(point) or neighbor.bucket.block.contains(point))
  }

  require every sample: Sample {
    merged.samples.has(sample)
      == (earlier.changed[id].samples.has(sample) or neighbor.bucket.samples.has(sample))
  }

  require every point: Point {
    later.owner(saved, point)
      == if neighbor.bucket.block.contains(point) { id } else { earlier.owner(saved, point) }
  }

  require every other: BucketId {
    identical(
      later.changed.get(other),
      if other == neighbor.id {
        none
      } else if other == id {
        some(merged)
      } else {
        earlier.changed.get(other)
      },
    )
  }

  claim later.is_reshaped_from(earlier, saved)

  unfold earlier.is_sound(saved)
  bucket_has_its_block(earlier, saved, earlier.changed[id].block.low, earlier.changed[id])
  bucket_has_its_block(earlier, saved, neighbor.bucket.block.low, neighbor.bucket)
  prove merged.block.contains(merged.block.low)
  prove every other, bucket in later.changed { later.owner(saved, bucket.block.low) == other }
  prove later.is_sound(saved) by { unfold later.is_sound(saved) }
}

// Whether this grid is sound, and stores just those of the earlier one's samples that weren't asked
// for.
spec fn Grid.has_removed(self, query: Query, earlier: Grid, saved: Saved) -> Bool {
  @is_sound(saved) and every sample: Sample {
    @stores(saved, sample) == (earlier.stores(saved, sample) and not is_asked_for(query, sample))
  }
}

// Whether these are just the buckets of the block's points.
spec fn Grid.lists_buckets_in(self, saved: Saved, block: Block, ids: [BucketId]) -> Bool {
  (every point: Point {
    if block.contains(point) { ids.has(@owner(saved, point)) }
  })
    and every id in ids {
      any point: Point { block.contains(point) and @owner(saved, point) == id }
    }
}
