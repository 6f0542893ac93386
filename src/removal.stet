// Removes samples, and merges the buckets that are left sparse.
part of grid

// Returns how many samples it removed.
pub fn Grid.remove(edit self, query: Query) -> Int {
  // It removes the samples that were asked for, and whatever merges follow, it keeps all the
  // others.
  claim every saved: Saved {
    if succeeds and reads_agree_with(saved) and (old self).is_sound(saved) {
      @has_removed(query, old self, saved)
    }
  }

  var thinned = List<BucketId>(), removed_count = 0
  ids = @buckets_in(query.ranges)
  for at, id in ids {
    invariant every saved: Saved {
      if reads_agree_with(saved) and (old self).is_sound(saved) {
        @is_sound(saved)
          and @directory.has_owners_of(old @directory, saved.records)
          and every sample: Sample {
            @stores(saved, sample)
              == ((old self).stores(saved, sample)
                and not (is_asked_for(query, sample)
                  and ids[..at].has((old self).owner(saved, sample.point))))
          }
      }
    }

    count = @remove_from(id, query)
    removed_count += count
    if count > 0 { thinned.push(id) }
  }

  @sample_count -= removed_count
  spec emptied = self
  prove every saved: Saved {
    if reads_agree_with(saved) and (old self).is_sound(saved) {
      emptied.has_removed(query, old self, saved)
    }
  }

  @shrink(thinned)
  removed_count
}

// The neighbors that were found too full to merge with any bucket, which no merge can change. One
// may hold any number of identical samples, so it mustn't be read again for each merge beside it.
type DenseBuckets = Set<BucketId>

// Merges the buckets that have lost samples, or else redraws the grid.
fn Grid.shrink(edit self, thinned: [BucketId]) {
  claim every saved: Saved {
    if succeeds and reads_agree_with(saved) and (old self).is_sound(saved) {
      @is_reshaped_from(old self, saved)
    }
  }

  var dense = DenseBuckets()
  crossed = @merge_sparse(thinned, edit dense)
  refused_count = @count_refused_merges(thinned, edit dense)
  if refused_count > 0 and @sample_count <= @peak_count / 4 {
    @redraw()
  } else {
    @erase_idle_lines(crossed)
    @reshaping.merges_refused += refused_count
  }
}

// Returns how many samples it removed from this bucket.
fn Grid.remove_from(edit self, id: BucketId, query: Query) -> Int {
  claim identical(@directory, old @directory)
  claim every saved: Saved {
    if succeeds
        and reads_agree_with(saved)
        and (old self).is_sound(saved)
        and any point: Point { (old self).owner(saved, point) == id } {
      @is_sound(saved) and every sample: Sample {
        @stores(saved, sample)
          == ((old self).stores(saved, sample)
            and not (is_asked_for(query, sample) and (old self).owner(saved, sample.point) == id))
      }
    }
  }

  var bucket = @bucket(id)
  spec found = bucket
  count = bucket.remove(query)
  if count == 0 { return 0 }
  @changed[id] = bucket
  prove every saved: Saved {
    every point: Point {
      if reads_agree_with(saved)
          and (old self).is_sound(saved)
          and (old self).owner(saved, point) == id {
        @is_sound(saved)
      }
    }
  } by {
    refill_is_sound(old self, self, saved, point, found, @changed[id])
  }

  count
}

// Merges can jam, with sparse buckets arranged like a pinwheel's blades, so that no two make a
// block. This starts again from one bucket. It waits until three quarters of the samples have gone,
// so it costs less than deleting them did.
fn Grid.redraw(edit self) {
  claim every saved: Saved {
    if succeeds and reads_agree_with(saved) and (old self).is_sound(saved) {
      @is_reshaped_from(old self, saved)
    }
  }

  samples = @release_buckets()
  @directory.free(edit @pager)
  first = @pager.allocate()
  @directory = directory.create(edit @pager, first)
  @changed = Map.of_pairs([(first, Bucket.empty(block.everything))])
  (@sample_count, @peak_count, @bucket_count) = (0, 0, 1)
  _ = @insert_all(samples)
  @reshaping = Reshaping { is_redrawn: true }
}

// Frees every bucket's pages, and returns all their samples.
fn Grid.release_buckets(edit self) -> List<Sample> {
  claim every saved: Saved {
    if succeeds and reads_agree_with(saved) and (old self).is_sound(saved) {
      every sample: Sample { result.has(sample) == (old self).stores(saved, sample) }
    }
  }

  var samples = List<Sample>()
  ids = @buckets_in(block.everything)
  for at, id in ids {
    invariant every saved: Saved {
      if reads_agree_with(saved) and (old self).is_sound(saved) {
        every sample: Sample {
          samples.has(sample)
            == ((old self).stores(saved, sample)
              and ids[..at].has((old self).owner(saved, sample.point)))
        }
      }
    }

    bucket = @bucket(id)
    prove every saved: Saved {
      if reads_agree_with(saved) and (old self).is_sound(saved) {
        every sample: Sample {
          bucket.samples.has(sample)
            == ((old self).stores(saved, sample) and (old self).owner(saved, sample.point) == id)
        }
      }
    } by {
      bucket_has_its_samples(old self, saved, id, bucket)
    }

    samples.append(bucket.samples.keys())
    @pager.free(id)
  }

  samples
}

// Returns the lines that it merged across. An absorbed bucket is no longer in `changed`.
fn Grid.merge_sparse(edit self, thinned: [BucketId], edit dense: DenseBuckets) -> Set<Line> {
  claim every saved: Saved {
    if succeeds and reads_agree_with(saved) and (old self).is_sound(saved) {
      @is_reshaped_from(old self, saved)
    }
  }

  var crossed = Set<Line>()
  for id in thinned {
    invariant every saved: Saved {
      if reads_agree_with(saved) and (old self).is_sound(saved) {
        @is_reshaped_from(old self, saved)
      }
    }

    while @changed.has(id) and @absorb_neighbor(id, edit dense) is some(edge) {
      crossed.add(edge)
      @reshaping.merges += 1
    }
  }

  crossed
}

// After the merges, any sparse neighbors that are left have the wrong shapes.
fn Grid.count_refused_merges(edit self, thinned: [BucketId], edit dense: DenseBuckets) -> Int {
  claim every saved: Saved {
    if succeeds and reads_agree_with(saved) and (old self).is_sound(saved) {
      @is_reshaped_from(old self, saved)
    }
  }

  var pairs = Set<(BucketId, BucketId)>()
  for id in thinned.filter(id => @changed.has(id)) {
    invariant every saved: Saved {
      if reads_agree_with(saved) and (old self).is_sound(saved) {
        @is_reshaped_from(old self, saved)
      }
    }

    spec before = self
    neighbors = @sparse_neighbors(id, edit dense)
    prove every saved: Saved {
      if reads_agree_with(saved) and (old self).is_sound(saved) { @is_reshaped_from(before, saved) }
    } by {
      same_owners_and_buckets(before, self, saved)
    }

    for other in neighbors { pairs.add((min(id, other.id), max(id, other.id))) }
  }

  pairs.size
}

fn Grid.erase_idle_lines(edit self, crossed: Set<Line>) {
  claim every saved: Saved {
    if succeeds and reads_agree_with(saved) and (old self).is_sound(saved) {
      @is_reshaped_from(old self, saved)
    }
  }

  var idle = Set<Line>()
  for line in crossed {
    invariant every saved: Saved {
      if reads_agree_with(saved) and (old self).is_sound(saved) {
        @directory.is_same_as(old @directory, saved.records)
          and every each in idle { (old @directory).is_idle(saved.records, each) }
      }
    }

    if not @directory.divides_buckets(@pager, line) { idle.add(line) }
  }

  spec before = @directory
  prove every saved: Saved {
    if reads_agree_with(saved) and (old self).is_sound(saved) {
      before.has_owners_of(old @directory, saved.records)
        and every line in idle { before.is_idle(saved.records, line) }
    }
  }

  if not idle.is_empty() { @directory.erase(edit @pager, idle) }
  @reshaping.lines_erased += idle.size
  prove every saved: Saved {
    if reads_agree_with(saved) and (old self).is_sound(saved) {
      @directory.has_owners_of(before, saved.records)
    }
  }

  prove every saved: Saved {
    if reads_agree_with(saved) and (old self).is_sound(saved) { @is_reshaped_from(old self, saved) }
  } by {
    same_owners_and_buckets(old self, self, saved)
  }
}

// Returns the line that was between them, or none if no neighbor can be merged with this bucket.
fn Grid.absorb_neighbor(edit self, id: BucketId, edit dense: DenseBuckets) -> Line? {
  claim every saved: Saved {
    if succeeds and reads_agree_with(saved) and (old self).is_sound(saved) {
      @is_reshaped_from(old self, saved)
    }
  }

  neighbors = @sparse_neighbors(id, edit dense)
  prove every saved: Saved {
    if reads_agree_with(saved) and (old self).is_sound(saved) { @is_reshaped_from(old self, saved) }
  } by {
    same_owners_and_buckets(old self, self, saved)
  }

  spec before = self
  for neighbor in neighbors {
    merged = @changed[id].merge(neighbor.bucket) else continue
    spec joined = merged
    @directory.assign(@pager, neighbor.bucket.block, id)
    @changed[id] = merged
    _ = @changed.swap_remove(neighbor.id)
    @pager.free(neighbor.id)
    @bucket_count -= 1
    prove every saved: Saved {
      if reads_agree_with(saved) and (old self).is_sound(saved) {
        @is_reshaped_from(old self, saved)
      }
    } by {
      prove before.has_bucket(saved, neighbor.id, neighbor.bucket)
      prove neighbor.id != id
      bucket_has_whole_cells(before, saved, neighbor.bucket.block.low, neighbor.bucket)
      unfold before.directory.layout.fits(neighbor.bucket.block)
      merge_is_sound(before, self, saved, id, neighbor, joined)
    }

    return neighbor.edge
  }

  none
}

data Neighbor { id: BucketId, bucket: Bucket, edge: Line }

// The neighbors whose samples are few enough to join this bucket's. It looks at one across each
// edge, since a neighbor of the right shape would be the only one there.
fn Grid.sparse_neighbors(edit self, of: BucketId, edit dense: DenseBuckets) -> List<Neighbor> {
  claim identical(@changed, old @changed)
  claim every saved: Saved {
    if succeeds and reads_agree_with(saved) and (old self).is_sound(saved) {
      @is_same_as(old self, saved)
        and every neighbor in result { (old self).has_bucket(saved, neighbor.id, neighbor.bucket) }
    }
  }

  (block, size) = (@changed[of].block, @changed[of].samples.size)
  var neighbors = List<Neighbor>()
  if not is_sparse(size, @capacity) { return neighbors }
  for edge in block.edges() {
    invariant every saved: Saved {
      if reads_agree_with(saved) and (old self).is_sound(saved) {
        @is_same_as(old self, saved) and every neighbor in neighbors {
          (old self).has_bucket(saved, neighbor.id, neighbor.bucket)
        }
      }
    }

    across = block.point_across(edge)
    id = @directory.bucket_at(@pager, across)
    if dense.has(id) { continue }
    bucket = @bucket(id)
    prove every saved: Saved {
      if reads_agree_with(saved) and (old self).is_sound(saved) {
        (old self).has_bucket(saved, id, bucket)
      }
    } by {
      bucket_has_its_block(old self, saved, across, bucket)
    }

    if is_sparse(size + bucket.samples.size, @capacity) {
      neighbors.push(Neighbor { id, bucket, edge })
    } else if not is_sparse(bucket.samples.size, @capacity) {
      dense.add(id)
    }
  }

  neighbors
}
