// The grid file. Open it, make any number of changes, and commit them together.
part audit, removal, soundness

import bytes { Bytes }
import random
import ./block { Block, Line }
import ./bucket { Bucket, Capacity, Query, is_sparse }
import ./directory { BucketId, Directory, Records, pager_holds }
import ./divide
import ./layout { Layout }
import ./page { Damaged }
import ./pager { Access, Committed, Pager }
import ./sample { Point, Sample }

// The root record. `peak_count` is the most samples there have been since the grid was redrawn.
data Root {
  capacity: Capacity,
  sample_count: Size,
  peak_count: Size,
  bucket_count: Size,
  directory: directory.Outline,
}

Root is Bytes { is_saved = true }

// What has happened to the grid's shape since it was opened.
pub data Reshaping {
  splits: Int = 0,
  lines_drawn: Int = 0,
  merges: Int = 0,
  merges_refused: Int = 0,
  lines_erased: Int = 0,
  is_redrawn: Bool = false,
}

// `changed` has the buckets that differ from their pages.
pub program_only type Grid {
  pub readonly capacity: Capacity,
  pub readonly sample_count: Size,
  pub readonly bucket_count: Size,
  pub readonly reshaping: Reshaping = Reshaping {},
  peak_count: Size = 0,
  pager: Pager,
  directory: Directory,
  changed: Map<BucketId, Bucket> = Map(),
}

// A grid with no lines and one bucket. It isn't there until it's committed.
pub fn create(folder: Path, capacity: Capacity) -> Grid {
  var pages = pager.create(folder)
  id = pages.allocate()
  directory = directory.create(edit pages, id)
  changed = Map.of_pairs([(id, Bucket.empty(block.everything))])
  Grid { capacity, sample_count: 0, bucket_count: 1, pager: pages, directory, changed }
}

pub fn open(folder: Path, access: Access) -> Grid {
  pages = pager.open(folder, access)
  root = pages.load<Root>(pager.root)
  Grid {
    capacity: root.capacity,
    sample_count: root.sample_count,
    peak_count: root.peak_count,
    bucket_count: root.bucket_count,
    pager: pages,
    directory: directory.open(root.directory),
  }
}

pub fn Grid.commit(take self) -> Committed {
  if not @changed.is_empty() {
    for id, bucket in @changed { @pager.write(id, bytes.encode(bucket)) }
    @changed.clear()
    root = Root {
      capacity: @capacity,
      sample_count: @sample_count,
      peak_count: @peak_count,
      bucket_count: @bucket_count,
      directory: @directory.save(edit @pager),
    }

    @pager.write(pager.root, bytes.encode(root))
  }

  (take @pager).commit()
}

pub fn Grid.layout(self) -> read Layout { @directory.layout }

fn Grid.bucket(self, id: BucketId) -> Bucket {
  claim every Pager.load<Bucket>(_, loaded) returned _ { loaded == id }
  claim every saved: Saved {
    if succeeds and reads_agree_with(saved) {
      @bucket_in(saved, id) is some(bucket) and identical(bucket, result)
    }
  }

  if @changed.get(id) is some(bucket) { bucket } else { @pager.load<Bucket>(id) }
}

pub data BucketRead { id: BucketId, block: Block, sample_count: Size, match_count: Size }

// The samples are in order of their labels, and then of their measurements.
pub data Found { samples: List<Sample>, buckets_read: List<BucketRead> }

pub fn Grid.search(edit self, query: Query) -> Found {
  // It gives every stored sample that was asked for, once, and no other.
  claim every saved: Saved {
    if succeeds and reads_agree_with(saved) and (old self).is_sound(saved) {
      every sample: Sample {
        result.samples.count_of(sample)
          == if (old self).stores(saved, sample) and is_asked_for(query, sample) { 1 } else { 0 }
      }
    }
  }

  claim if succeeds {
    every at in 1..result.samples.size {
      (result.samples[at - 1].label, result.samples[at - 1].point)
        <= (result.samples[at].label, result.samples[at].point)
    }
  }

  // It reports each bucket that it reads, and each has a point that's within the ranges.
  claim if succeeds {
    every Pager.load<Bucket>(_, id) returned _ {
      any read in result.buckets_read { read.id == id }
    }
  }

  claim every saved: Saved {
    if succeeds and reads_agree_with(saved) and (old self).is_sound(saved) {
      every read in result.buckets_read { (old self).is_needed(saved, query, read) }
    }
  }

  var samples = List<Sample>(), buckets_read = List<BucketRead>()
  ids = @directory.buckets_in(@pager, query.ranges).into_list().sorted()
  prove every j in 0..ids.size {
    every i in 0..j { ids[i] != ids[j] }
  }

  prove every saved: Saved {
    if reads_agree_with(saved) {
      (every point: Point {
        if query.ranges.contains(point) { ids.has((old self).owner(saved, point)) }
      })
        and every id in ids {
          any point: Point {
            query.ranges.contains(point) and (old self).owner(saved, point) == id
          }
        }
    }
  }

  for at, id in ids {
    invariant every Pager.load<Bucket>(_, loaded) returned _ {
      any read in buckets_read { read.id == loaded }
    }

    invariant every saved: Saved {
      if reads_agree_with(saved) and (old self).is_sound(saved) {
        every read in buckets_read { (old self).is_needed(saved, query, read) }
      }
    }

    invariant every saved: Saved {
      if reads_agree_with(saved) and (old self).is_sound(saved) {
        every sample: Sample {
          samples.count_of(sample)
            == if (old self).stores(saved, sample)
                and is_asked_for(query, sample)
                and ids[..at].has((old self).owner(saved, sample.point)) {
                  1
                } else {
                  0
                }
        }
      }
    }

    bucket = @bucket(id)
    matches = bucket.matching(query)
    buckets_read.push(BucketRead {
      id,
      block: bucket.block,
      sample_count: bucket.samples.size,
      match_count: matches.size,
    })

    prove not ids[..at].has(id)
    prove every saved: Saved {
      if reads_agree_with(saved) and (old self).is_sound(saved) {
        every sample: Sample {
          bucket.samples.has(sample)
            == ((old self).stores(saved, sample) and (old self).owner(saved, sample.point) == id)
        }
      }
    } by {
      unfold (old self).is_sound(saved)
    }

    spec matched = matches
    listed = matches.into_list()
    prove every sample: Sample {
      listed.count_of(sample) == if matched.has(sample) { 1 } else { 0 }
    }

    samples.append(listed)
  }

  samples.sort_by(sample => (sample.label[..], sample.point))
  Found { samples, buckets_read }
}

// Returns how many of the samples were new.
pub fn Grid.insert_all(edit self, take samples: List<Sample>) -> Int {
  // The first samples choose the first lines. In a sorted file, those would all be from one end.
  var rng = random.new(shuffle_seed), new_count = 0
  rng.shuffle(edit samples)
  for sample in take samples {
    if @insert(sample) { new_count += 1 }
  }

  new_count
}

// It's fixed, so that the same input always makes the same grid.
const shuffle_seed = 1

// Returns false if the sample was already there.
fn Grid.insert(edit self, take sample: Sample) -> Bool {
  id = @directory.bucket_at(@pager, sample.point)
  edit bucket = @changed.get_or_insert_by(id, () => @pager.load<Bucket>(id))

  // A bucket is only over its capacity if its samples all have the same measurements. One more of
  // those changes nothing, and this saves looking at them all.
  joins_pile = bucket.samples.size > @capacity and bucket.samples.key_at(0).point == sample.point

  // allow(slow-guard): four comparisons check that the directory chose the right bucket.
  if not bucket.add(sample) { return false }
  @sample_count += 1
  @peak_count = max(@peak_count, @sample_count)
  if not joins_pile { @split_if_full(id) }
  true
}

// A split may only cut off empty cells, so a half can still be full.
fn Grid.split_if_full(edit self, id: BucketId) {
  bucket = @changed[id]
  if not bucket.must_split(@capacity) { return }
  line = match divide.choose(bucket, @directory.layout, @bucket_count) {
    :separate_cells(line) => line
    :draw(line) => {
      @directory.draw(edit @pager, line)
      @reshaping.lines_drawn += 1
      line
    }
  }

  (lower, upper) = bucket.split(line)
  upper_id = @pager.allocate()
  @directory.assign(@pager, upper.block, upper_id)
  @changed[id] = lower
  @changed[upper_id] = upper
  @bucket_count += 1
  @reshaping.splits += 1
  @split_if_full(id)
  @split_if_full(upper_id)
}
