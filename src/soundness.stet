// What it means for a grid to be right, in the words that its claims use.
part of grid

// What the pager might hold. A claim is about any that agrees with the pager's answers.
spec data Saved { records: Records, buckets: SpecMap<BucketId, Bucket> }

spec fn reads_agree_with(saved: Saved) -> Bool {
  pager_holds(saved.records)
    and every Pager.load<Bucket>(_, id) returned bucket {
      saved.buckets.get(id) is some(held) and identical(held, bucket)
    }
}

spec fn Grid.owner(self, saved: Saved, point: Point) -> BucketId {
  @directory.owner(saved.records, point)
}

spec fn Grid.bucket_in(self, saved: Saved, id: BucketId) -> Bucket? {
  if @changed.has(id) { @changed.get(id) } else { saved.buckets.get(id) }
}

spec fn Grid.covers(self, saved: Saved, id: BucketId, point: Point) -> Bool {
  @bucket_in(saved, id) is some(bucket) and bucket.block.contains(point)
}

// The points that the directory sends to a bucket are exactly those of its rectangular block.
spec fn Grid.is_sound(self, saved: Saved) -> Bool {
  opaque
  (every id, bucket in @changed { @owner(saved, bucket.block.low) == id }) and every point: Point {
    every other: Point {
      @covers(saved, @owner(saved, point), other) == (@owner(saved, other) == @owner(saved, point))
    }
  }
}

// In a sound grid, this is the only bucket that could have the sample.
spec fn Grid.stores(self, saved: Saved, sample: Sample) -> Bool {
  @bucket_in(saved, @owner(saved, sample.point)) is some(bucket) and bucket.samples.has(sample)
}

spec fn is_asked_for(query: Query, sample: Sample) -> Bool {
  (every axis in 0..4 {
    query.ranges.low[axis] <= sample.point[axis] <= query.ranges.high[axis]
  }) and (query.label is none or query.label == sample.label)
}

spec fn Grid.is_needed(self, saved: Saved, query: Query, read: BucketRead) -> Bool {
  @bucket_in(saved, read.id) is some(bucket)
    and bucket.block == read.block
    and any point: Point { query.ranges.contains(point) and read.block.contains(point) }
}
