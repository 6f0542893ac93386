// Corrects stored samples, which moves each one to the bucket of its new results.
part of grid

// Returns how many samples changed.
pub fn Grid.update(edit self, corrections: Corrections) -> Int {
  named = @samples_named(corrections)
  corrections.check_names(named)
  outdated = named.filter(sample => corrections.apply(sample) != sample).into_list()

  // All leave before any arrives, and merges come last, so that a bucket doesn't split or merge
  // just for how full it was partway through.
  @take_out_all(outdated)
  _ = @insert_all(outdated.map(sample => corrections.apply(sample)))
  thinned = @buckets_left_by(outdated, corrections)
  @shrink(thinned)
  outdated.size
}

// Labels aren't indexed, so this reads every bucket, once for all the corrections.
fn Grid.samples_named(edit self, corrections: Corrections) -> Set<Sample> {
  var named = Set<Sample>()
  ids = @directory.all_buckets(@pager).into_list()
  for id in ids {
    bucket = @bucket(id)
    named.add_all(bucket.samples.filter(sample => corrections.names(sample)))
  }

  named
}

// It merges no buckets.
fn Grid.take_out_all(edit self, samples: [Sample]) {
  for sample in samples { @take_out(sample) }
}

fn Grid.take_out(edit self, sample: Sample) {
  id = @directory.bucket_at(@pager, sample.point)
  edit bucket = @changed.get_or_insert_by(id, () => @pager.load<Bucket>(id))
  if bucket.take_out(sample) { @sample_count -= 1 }
}

// A sample that's corrected within its bucket's block hasn't left it.
fn Grid.buckets_left_by(edit self, outdated: [Sample], corrections: Corrections) -> List<BucketId> {
  var ids = Set<BucketId>()
  for sample in outdated {
    id = @directory.bucket_at(@pager, sample.point)
    if id != @directory.bucket_at(@pager, corrections.apply(sample).point) { ids.add(id) }
  }

  ids.into_list()
}
