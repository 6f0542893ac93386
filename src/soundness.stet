// What it means for a grid to be right, in the words that its claims use.
part of grid

// What the pager might hold. A claim is about any that agrees with the pager's answers.
spec data Saved { records: Records, buckets: SpecMap<BucketId, Bucket> }

spec fn reads_agree_with(saved: Saved) -> Bool {
  pager_holds(saved.records)
    and every Pager.load<Bucket>(_, id) returned bucket {
      saved.buckets.get(id) is some(held) and identical(held, bucket)
    }
}

spec fn Grid.owner(self, saved: Saved, point: Point) -> BucketId {
  @directory.owner(saved.records, point)
}

spec fn Grid.bucket_in(self, saved: Saved, id: BucketId) -> Bucket? {
  if @changed.has(id) { @changed.get(id) } else { saved.buckets.get(id) }
}

spec fn Grid.covers(self, saved: Saved, id: BucketId, point: Point) -> Bool {
  @bucket_in(saved, id) is some(bucket) and bucket.block.contains(point)
}

// The directory uses each changed bucket, and the points that it sends to a bucket are exactly
// those of its rectangular block.
spec fn Grid.is_sound(self, saved: Saved) -> Bool {
  opaque
  (every id, bucket in @changed { @owner(saved, bucket.block.low) == id }) and every point: Point {
    every other: Point {
      @covers(saved, @owner(saved, point), other) == (@owner(saved, other) == @owner(saved, point))
    }
  }
}

// In a sound grid, this is the only bucket that could have the sample.
spec fn Grid.stores(self, saved: Saved, sample: Sample) -> Bool {
  @bucket_in(saved, @owner(saved, sample.point)) is some(bucket) and bucket.samples.has(sample)
}

spec fn is_asked_for(query: Query, sample: Sample) -> Bool {
  (every axis in 0..4 {
    query.ranges.low[axis] <= sample.point[axis] <= query.ranges.high[axis]
  }) and (query.label is none or query.label == sample.label)
}

// Whether the report has the bucket's own block, and that touches the ranges.
spec fn Grid.is_needed(self, saved: Saved, query: Query, read: BucketRead) -> Bool {
  @bucket_in(saved, read.id) is some(bucket)
    and bucket.block == read.block
    and any point: Point { query.ranges.contains(point) and read.block.contains(point) }
}

// Whether every bucket has been changed, so that none has to be read.
spec fn Grid.is_in_memory(self, saved: Saved) -> Bool {
  every point: Point { @changed.has(@owner(saved, point)) }
}

// Whether none of the pages that the pager has handed out is a saved bucket that the grid needs.
spec fn Grid.gets_unused_pages(self, saved: Saved) -> Bool {
  @is_in_memory(saved) or every Pager.allocate(_) returned id { not saved.buckets.has(id) }
}

// Whether this grid is sound, and stores just the samples that the earlier one did.
spec fn Grid.is_reshaped_from(self, earlier: Grid, saved: Saved) -> Bool {
  @is_sound(saved)
    and (every sample: Sample { @stores(saved, sample) == earlier.stores(saved, sample) })
    and (@is_in_memory(saved) or not earlier.is_in_memory(saved))
}

// Whether the two buckets share out the whole one's points and samples.
spec fn are_halves_of(whole: Bucket, a: Bucket, b: Bucket) -> Bool {
  (every point: Point {
    whole.block.contains(point) == (a.block.contains(point) or b.block.contains(point))
      and not (a.block.contains(point) and b.block.contains(point))
  })
    and every sample: Sample {
      whole.samples.has(sample) == (a.samples.has(sample) or b.samples.has(sample))
    }
}

// Whether this grid is sound, and stores just the earlier one's samples and these.
spec fn Grid.has_added(self, samples: [Sample], earlier: Grid, saved: Saved) -> Bool {
  @is_sound(saved)
    and (every sample: Sample {
      @stores(saved, sample) == (earlier.stores(saved, sample) or samples.has(sample))
    })
    and (@is_in_memory(saved) or not earlier.is_in_memory(saved))
}

// Whether the grid is sound and empty.
spec fn Grid.is_new(self, saved: Saved) -> Bool {
  @is_sound(saved) and @is_in_memory(saved) and every sample: Sample { not @stores(saved, sample) }
}

// Whether the two differ only in their lines, their counts and the pages that they've read.
spec fn Grid.is_same_as(self, earlier: Grid, saved: Saved) -> Bool {
  identical(@changed, earlier.changed)
    and @directory.has_owners_of(earlier.directory, saved.records)
}

// Whether the directory uses this bucket.
spec fn Grid.has_bucket(self, saved: Saved, id: BucketId, bucket: Bucket) -> Bool {
  @bucket_in(saved, id) is some(held)
    and identical(held, bucket)
    and @owner(saved, bucket.block.low) == id
}

// Whether this grid is sound, and stores just those of the earlier one's samples that weren't asked
// for.
spec fn Grid.has_removed(self, query: Query, earlier: Grid, saved: Saved) -> Bool {
  @is_sound(saved) and every sample: Sample {
    @stores(saved, sample) == (earlier.stores(saved, sample) and not is_asked_for(query, sample))
  }
}

// Whether these are just the buckets of the block's points.
spec fn Grid.lists_buckets_in(self, saved: Saved, block: Block, ids: [BucketId]) -> Bool {
  (every point: Point {
    if block.contains(point) { ids.has(@owner(saved, point)) }
  })
    and every id in ids {
      any point: Point { block.contains(point) and @owner(saved, point) == id }
    }
}

// Whether each correction names a stored sample, and just one if that's all that it may name.
spec fn Grid.stores_named(self, saved: Saved, corrections: Corrections) -> Bool {
  every name, _ in corrections.by_name {
    (any sample: Sample { @stores(saved, sample) and is_called(sample, name) })
      and (corrections.naming is :each_sample or @stores_at_most_one_called(saved, name))
  }
}

spec fn Grid.stores_at_most_one_called(self, saved: Saved, name: Name) -> Bool {
  every a: Sample {
    every b: Sample {
      if @stores(saved, a) and @stores(saved, b) and is_called(a, name) and is_called(b, name) {
        a == b
      }
    }
  }
}

// Whether any two stored samples still differ once they're corrected.
spec fn Grid.keeps_apart(self, saved: Saved, corrections: Corrections) -> Bool {
  every a: Sample {
    every b: Sample {
      if @stores(saved, a) and @stores(saved, b) and a != b {
        corrections.corrected(a) != corrections.corrected(b)
      }
    }
  }
}

// Whether this grid is sound, and stores just the earlier one's samples, each as it's corrected.
spec fn Grid.has_corrected(self, corrections: Corrections, earlier: Grid, saved: Saved) -> Bool {
  @is_sound(saved)
    and (every sample: Sample {
      if earlier.stores(saved, sample) { @stores(saved, corrections.corrected(sample)) }
    })
    and every sample: Sample {
      if @stores(saved, sample) {
        any source: Sample {
          earlier.stores(saved, source) and corrections.corrected(source) == sample
        }
      }
    }
}

// Whether this grid is sound, and stores just those of the earlier one's samples that aren't these.
spec fn Grid.has_taken_out(self, samples: [Sample], earlier: Grid, saved: Saved) -> Bool {
  @is_sound(saved)
    and (every sample: Sample {
      @stores(saved, sample) == (earlier.stores(saved, sample) and not samples.has(sample))
    })
    and (@is_in_memory(saved) or not earlier.is_in_memory(saved))
}

// Whether these are just the stored samples that the corrections change.
spec fn Grid.lists_outdated(
  self,
  saved: Saved,
  corrections: Corrections,
  samples: [Sample],
) -> Bool {
  every sample: Sample {
    samples.has(sample) == (@stores(saved, sample) and corrections.corrected(sample) != sample)
  }
}
