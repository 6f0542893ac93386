// Corrects stored samples, which moves each one to the bucket of its new results.
part of grid

// Between them, these count the samples that the corrections name.
pub data Updated { changed_count: Int, unchanged_count: Int }

pub fn Grid.update(edit self, corrections: Corrections) -> Updated {
  // It corrects each sample, and whatever splits follow, it loses none and invents none.
  claim before Grid.shrink(_, _) {
    Grid.correct returned _
      and every Grid.correct(moved, _, _) returned _ {
        every saved: Saved {
          if reads_agree_with(saved)
              and (old self).is_sound(saved)
              and (old self).gets_unused_pages(saved) {
            moved.has_corrected(corrections, old self, saved)
          }
        }
      }
  }

  // That's still so after the merges. This is a claim of its own, since shrinking may use the pages
  // of buckets that it frees, and so `gets_unused_pages` can't be taken for granted to the end.
  claim if succeeds { Grid.shrink returned _ }
  claim every Grid.correct(moved, _, _) returned _ {
    every saved: Saved {
      if succeeds
          and reads_agree_with(saved)
          and moved.has_corrected(corrections, old self, saved) {
        @has_corrected(corrections, old self, saved)
      }
    }
  }

  // Each correction names a stored sample, and exactly one unless it's for each that has its name.
  claim every saved: Saved {
    if succeeds and reads_agree_with(saved) and (old self).is_sound(saved) {
      (old self).stores_named(saved, corrections)
    }
  }

  // No two samples become one.
  claim every saved: Saved {
    if succeeds and reads_agree_with(saved) and (old self).is_sound(saved) {
      (old self).keeps_apart(saved, corrections)
    }
  }

  (outdated, named_count) = @find_outdated(corrections)
  spec scanned = self
  @correct(outdated, corrections)
  prove every saved: Saved {
    if reads_agree_with(saved)
        and (old self).is_sound(saved)
        and (old self).gets_unused_pages(saved) {
      @has_corrected(corrections, old self, saved)
    }
  } by {
    prove scanned.is_sound(saved) and scanned.gets_unused_pages(saved)
    prove @has_corrected(corrections, scanned, saved)
  }

  thinned = @buckets_left_by(outdated, corrections)
  @shrink(thinned)
  Updated { changed_count: outdated.size, unchanged_count: named_count - outdated.size }
}

// What `update`'s claims mean to its user, without the rule for correcting a sample.
pub proof fn rows_reach_just_their_samples(
  earlier: Grid,
  later: Grid,
  saved: Saved,
  corrections: Corrections,
) {
  require later.has_corrected(corrections, earlier, saved)

  // Every sample that a row names has the results that the row gives.
  claim every name, row in corrections.by_name {
    every sample: Sample {
      if later.stores(saved, sample) and is_called(sample, name) {
        every axis in 0..3 {
          if row.results[axis] is some(given) { sample.point[axis] == given }
        }
      }
    }
  }

  // Each result was already stored under its sample's label and depth, or is from a row with those.
  claim every sample: Sample {
    if later.stores(saved, sample) {
      name = Name { label: sample.label, depth: sample.point[3] }
      any source: Sample {
        earlier.stores(saved, source) and is_called(source, name) and every axis in 0..3 {
          sample.point[axis] == source.point[axis]
            or (corrections.by_name.get(name) is some(row)
              and row.results[axis] == sample.point[axis])
        }
      }
    }
  }
}

// The stored samples that the corrections change, and how many they name. It fails if `check_names`
// refuses one.
fn Grid.find_outdated(edit self, corrections: Corrections) -> (List<Sample>, Size) {
  claim every saved: Saved {
    if succeeds and reads_agree_with(saved) and (old self).is_sound(saved) {
      @is_reshaped_from(old self, saved)
        and @lists_outdated(saved, corrections, result.0)
        and (old self).stores_named(saved, corrections)
        and (old self).keeps_apart(saved, corrections)
    }
  }

  named = @samples_named(corrections)
  corrections.check_names(named)
  (corrections.outdated_among(named), named.size)
}

// Labels aren't indexed, so this reads every bucket, once for all the corrections.
fn Grid.samples_named(edit self, corrections: Corrections) -> Set<Sample> {
  claim every saved: Saved {
    if succeeds and reads_agree_with(saved) and (old self).is_sound(saved) {
      @is_reshaped_from(old self, saved) and every sample: Sample {
        result.has(sample) == ((old self).stores(saved, sample) and corrections.names(sample))
      }
    }
  }

  var named = Set<Sample>()
  ids = @directory.all_buckets(@pager).into_list()
  prove every saved: Saved {
    if reads_agree_with(saved) and (old self).is_sound(saved) { @is_reshaped_from(old self, saved) }
  } by {
    same_owners_and_buckets(old self, self, saved)
  }

  for at, id in ids {
    invariant every saved: Saved {
      if reads_agree_with(saved) and (old self).is_sound(saved) {
        every sample: Sample {
          named.has(sample)
            == ((old self).stores(saved, sample)
              and corrections.names(sample)
              and ids[..at].has((old self).owner(saved, sample.point)))
        }
      }
    }

    bucket = @bucket(id)
    prove every saved: Saved {
      if reads_agree_with(saved) and (old self).is_sound(saved) {
        every sample: Sample {
          bucket.samples.has(sample)
            == ((old self).stores(saved, sample) and (old self).owner(saved, sample.point) == id)
        }
      }
    } by {
      bucket_has_its_samples(old self, saved, id, bucket)
    }

    named.add_all(bucket.samples.filter(sample => corrections.names(sample)))
  }

  named
}

// All leave before any arrives, and no bucket merges yet, so that none splits or merges just for
// how full it was partway through.
fn Grid.correct(edit self, outdated: [Sample], corrections: Corrections) {
  claim every saved: Saved {
    if succeeds
        and reads_agree_with(saved)
        and (old self).is_sound(saved)
        and (old self).gets_unused_pages(saved)
        and (old self).lists_outdated(saved, corrections, outdated) {
      @has_corrected(corrections, old self, saved)
    }
  }

  for at, sample in outdated {
    invariant every saved: Saved {
      if reads_agree_with(saved) and (old self).is_sound(saved) {
        @has_taken_out(outdated[..at], old self, saved)
      }
    }

    @take_out(sample)
  }

  corrected = outdated.map(sample => corrections.apply(sample))
  prove every sample in outdated { corrected.has(corrections.corrected(sample)) }
  prove every sample in corrected {
    any source in outdated { corrections.corrected(source) == sample }
  }

  spec thinned = self
  spec added = corrected
  _ = @insert_all(corrected)
  prove every saved: Saved {
    if reads_agree_with(saved)
        and (old self).is_sound(saved)
        and (old self).gets_unused_pages(saved)
        and (old self).lists_outdated(saved, corrections, outdated) {
      @has_corrected(corrections, old self, saved)
    }
  } by {
    prove thinned.has_taken_out(outdated, old self, saved) and thinned.gets_unused_pages(saved)
    prove @has_added(added, thinned, saved)
    prove every sample: Sample {
      if @stores(saved, sample) and not added.has(sample) {
        (old self).stores(saved, sample) and corrections.corrected(sample) == sample
      }
    }
  }
}

fn Grid.take_out(edit self, sample: Sample) {
  claim every saved: Saved {
    if succeeds and reads_agree_with(saved) and (old self).is_sound(saved) {
      @has_taken_out([sample], old self, saved)
    }
  }

  id = @directory.bucket_at(@pager, sample.point)
  edit bucket = @changed.get_or_insert_by(id, () => @pager.load<Bucket>(id))
  spec found = bucket
  if bucket.take_out(sample) { @sample_count -= 1 }
  prove every saved: Saved {
    if reads_agree_with(saved) and (old self).is_sound(saved) {
      @has_taken_out([sample], old self, saved)
    }
  } by {
    prove id == (old self).owner(saved, sample.point)
    prove (old self).bucket_in(saved, id) is some(held) and identical(held, found)
    refill_is_sound(old self, self, saved, sample.point, found, @changed[id])
  }
}

// A sample that's corrected within its bucket's block hasn't left it.
fn Grid.buckets_left_by(edit self, outdated: [Sample], corrections: Corrections) -> List<BucketId> {
  claim every saved: Saved {
    if succeeds and reads_agree_with(saved) and (old self).is_sound(saved) {
      @is_reshaped_from(old self, saved)
    }
  }

  var ids = Set<BucketId>()
  for sample in outdated {
    invariant every saved: Saved {
      if reads_agree_with(saved) and (old self).is_sound(saved) { @is_same_as(old self, saved) }
    }

    id = @directory.bucket_at(@pager, sample.point)
    if id != @directory.bucket_at(@pager, corrections.apply(sample).point) { ids.add(id) }
  }

  prove every saved: Saved {
    if reads_agree_with(saved) and (old self).is_sound(saved) { @is_reshaped_from(old self, saved) }
  } by {
    same_owners_and_buckets(old self, self, saved)
  }

  ids.into_list()
}
