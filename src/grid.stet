// The grid file. Open it, make any number of changes, and commit them together.
part audit, removal, soundness, updating, proofs/reshaping

import bytes { Bytes }
import random
import ./block { Block, Line }
import ./bucket { Bucket, Capacity, Query, is_sparse }
import ./correction { Corrections, Name, is_called }
import ./directory { BucketId, Directory, Records, pager_holds }
import ./divide
import ./layout { Layout }
import ./page { Damaged }
import ./pager { Access, Committed, Pager }
import ./sample { Point, Sample }

// The root record. `peak_count` is the most samples there have been since the grid was redrawn.
data Root {
  capacity: Capacity,
  sample_count: Size,
  peak_count: Size,
  bucket_count: Size,
  directory: directory.Outline,
}

Root is Bytes { is_saved = true }

// What has happened to the grid's shape since it was opened.
pub data Reshaping {
  splits: Int = 0,
  lines_drawn: Int = 0,
  merges: Int = 0,
  merges_refused: Int = 0,
  lines_erased: Int = 0,
  is_redrawn: Bool = false,
}

// `changed` has the buckets that differ from their pages.
pub program_only type Grid {
  pub readonly capacity: Capacity,
  pub readonly sample_count: Size,
  pub readonly bucket_count: Size,
  pub readonly reshaping: Reshaping = Reshaping {},
  peak_count: Size = 0,
  pager: Pager,
  directory: Directory,
  changed: Map<BucketId, Bucket> = Map(),
}

// A grid with no lines and one bucket. It isn't there until it's committed.
pub fn create(folder: Path, capacity: Capacity) -> Grid {
  claim every saved: Saved {
    if succeeds and reads_agree_with(saved) { result.is_new(saved) }
  }

  var pages = pager.create(folder)
  id = pages.allocate()
  directory = directory.create(edit pages, id)
  changed = Map.of_pairs([(id, Bucket.empty(block.everything))])
  Grid { capacity, sample_count: 0, bucket_count: 1, pager: pages, directory, changed }
}

pub fn open(folder: Path, access: Access) -> Grid {
  pages = pager.open(folder, access)
  root = pages.load<Root>(pager.root)
  Grid {
    capacity: root.capacity,
    sample_count: root.sample_count,
    peak_count: root.peak_count,
    bucket_count: root.bucket_count,
    pager: pages,
    directory: directory.open(root.directory),
  }
}

pub fn Grid.commit(take self) -> Committed {
  if not @changed.is_empty() {
    for id, bucket in @changed { @pager.write(id, bytes.encode(bucket)) }
    @changed.clear()
    root = Root {
      capacity: @capacity,
      sample_count: @sample_count,
      peak_count: @peak_count,
      bucket_count: @bucket_count,
      directory: @directory.save(edit @pager),
    }

    @pager.write(pager.root, bytes.encode(root))
  }

  (take @pager).commit()
}

pub fn Grid.layout(self) -> read Layout { @directory.layout }

fn Grid.bucket(self, id: BucketId) -> Bucket {
  claim every Pager.load<Bucket>(_, loaded) returned _ { loaded == id }
  claim every saved: Saved {
    if succeeds and reads_agree_with(saved) {
      @bucket_in(saved, id) is some(bucket) and identical(bucket, result)
    }
  }

  if @changed.get(id) is some(bucket) { bucket } else { @pager.load<Bucket>(id) }
}

// The buckets that the block touches, each once.
fn Grid.buckets_in(edit self, block: Block) -> List<BucketId> {
  claim identical(@changed, old @changed)
  claim if succeeds {
    every j in 0..result.size {
      every i in 0..j { result[i] != result[j] }
    }
  }

  claim every saved: Saved {
    if succeeds and reads_agree_with(saved) and (old self).is_sound(saved) {
      @is_same_as(old self, saved)
        and @is_reshaped_from(old self, saved)
        and (old self).lists_buckets_in(saved, block, result)
    }
  }

  ids = @directory.buckets_in(@pager, block).into_list()
  prove every saved: Saved {
    if reads_agree_with(saved) and (old self).is_sound(saved) { @is_reshaped_from(old self, saved) }
  } by {
    same_owners_and_buckets(old self, self, saved)
  }

  ids
}

pub data BucketRead { id: BucketId, block: Block, sample_count: Size, match_count: Size }

pub data Found { samples: List<Sample>, buckets_read: List<BucketRead> }

pub fn Grid.search(edit self, query: Query) -> Found {
  // It gives every stored sample that was asked for, once, and no other.
  claim every saved: Saved {
    if succeeds and reads_agree_with(saved) and (old self).is_sound(saved) {
      every sample: Sample {
        result.samples.count_of(sample)
          == if (old self).stores(saved, sample) and is_asked_for(query, sample) { 1 } else { 0 }
      }
    }
  }

  // They're in order of their labels, and then of their measurements.
  claim if succeeds {
    every at in 1..result.samples.size {
      (result.samples[at - 1].label, result.samples[at - 1].point)
        <= (result.samples[at].label, result.samples[at].point)
    }
  }

  // It reports each bucket that it reads, and each has a point that's within the ranges.
  claim if succeeds {
    every Pager.load<Bucket>(_, id) returned _ {
      any read in result.buckets_read { read.id == id }
    }
  }

  claim every saved: Saved {
    if succeeds and reads_agree_with(saved) and (old self).is_sound(saved) {
      every read in result.buckets_read { (old self).is_needed(saved, query, read) }
    }
  }

  var samples = List<Sample>(), buckets_read = List<BucketRead>()
  ids = @buckets_in(query.ranges).sorted()
  prove every j in 0..ids.size {
    every i in 0..j { ids[i] != ids[j] }
  }

  prove every saved: Saved {
    if reads_agree_with(saved) and (old self).is_sound(saved) {
      (old self).lists_buckets_in(saved, query.ranges, ids)
    }
  }

  for at, id in ids {
    invariant every Pager.load<Bucket>(_, loaded) returned _ {
      any read in buckets_read { read.id == loaded }
    }

    invariant every saved: Saved {
      if reads_agree_with(saved) and (old self).is_sound(saved) {
        every read in buckets_read { (old self).is_needed(saved, query, read) }
      }
    }

    invariant every saved: Saved {
      if reads_agree_with(saved) and (old self).is_sound(saved) {
        every sample: Sample {
          is_due = (old self).stores(saved, sample)
            and is_asked_for(query, sample)
            and ids[..at].has((old self).owner(saved, sample.point))
          samples.count_of(sample) == if is_due { 1 } else { 0 }
        }
      }
    }

    bucket = @bucket(id)
    matches = bucket.matching(query)
    buckets_read.push(BucketRead {
      id,
      block: bucket.block,
      sample_count: bucket.samples.size,
      match_count: matches.size,
    })

    prove not ids[..at].has(id)
    prove every saved: Saved {
      if reads_agree_with(saved) and (old self).is_sound(saved) {
        every sample: Sample {
          bucket.samples.has(sample)
            == ((old self).stores(saved, sample) and (old self).owner(saved, sample.point) == id)
        }
      }
    } by {
      bucket_has_its_samples(old self, saved, id, bucket)
    }

    spec matched = matches
    listed = matches.into_list()
    prove every sample: Sample {
      listed.count_of(sample) == if matched.has(sample) { 1 } else { 0 }
    }

    samples.append(listed)
  }

  samples.sort_by(sample => (sample.label[..], sample.point))
  Found { samples, buckets_read }
}

// Returns how many of the samples were new.
pub fn Grid.insert_all(edit self, take samples: List<Sample>) -> Int {
  // It adds these samples, and whatever splits follow, it loses none and invents none.
  claim every saved: Saved {
    if succeeds
        and reads_agree_with(saved)
        and (old self).is_sound(saved)
        and (old self).gets_unused_pages(saved) {
      @has_added(samples, old self, saved)
    }
  }

  // The first samples choose the first lines. In a sorted file, those would all be from one end.
  var rng = random.new(shuffle_seed), new_count = 0
  rng.shuffle(edit samples)
  spec shuffled = samples
  prove every sample: Sample { shuffled.has(sample) == (old samples).has(sample) }
  for at, sample in take samples {
    invariant every saved: Saved {
      if reads_agree_with(saved)
          and (old self).is_sound(saved)
          and (old self).gets_unused_pages(saved) {
        @has_added(shuffled[..at], old self, saved)
      }
    }

    if @insert(sample) { new_count += 1 }
  }

  new_count
}

// It's fixed, so that the same input always makes the same grid.
const shuffle_seed = 1

// Returns false if the sample was already there.
fn Grid.insert(edit self, take sample: Sample) -> Bool {
  claim every saved: Saved {
    if succeeds
        and reads_agree_with(saved)
        and (old self).is_sound(saved)
        and (old self).gets_unused_pages(saved) {
      @has_added([sample], old self, saved) and result == not (old self).stores(saved, sample)
    }
  }

  id = @directory.bucket_at(@pager, sample.point)
  spec given = sample
  edit bucket = @changed.get_or_insert_by(id, () => @pager.load<Bucket>(id))
  spec found = bucket

  // A bucket is only over its capacity if its samples all have the same measurements. One more of
  // those changes nothing, and this saves looking at them all.
  joins_pile = bucket.samples.size > @capacity and bucket.samples.key_at(0).point == sample.point

  // allow(slow-guard): four comparisons check that the directory chose the right bucket.
  is_new = bucket.add(sample)
  prove every saved: Saved {
    if reads_agree_with(saved) and (old self).is_sound(saved) {
      @has_added([given], old self, saved) and is_new == not (old self).stores(saved, given)
    }
  } by {
    prove id == (old self).owner(saved, given.point)
    prove (old self).bucket_in(saved, id) is some(held) and identical(held, found)
    refill_is_sound(old self, self, saved, given.point, found, @changed[id])
  }

  if not is_new { return false }
  @sample_count += 1
  @peak_count = max(@peak_count, @sample_count)
  spec filled = self
  prove every saved: Saved {
    if reads_agree_with(saved) and (old self).is_sound(saved) {
      filled.has_added([given], old self, saved)
    }
  }

  if not joins_pile { @split_if_full(id) }
  prove every saved: Saved {
    if reads_agree_with(saved)
        and (old self).is_sound(saved)
        and (old self).gets_unused_pages(saved) {
      @is_reshaped_from(filled, saved)
    }
  } by {
    prove filled.is_sound(saved) and filled.gets_unused_pages(saved)
  }

  true
}

// A split may only cut off empty cells, so a half can still be full.
fn Grid.split_if_full(edit self, id: BucketId) {
  claim every saved: Saved {
    if succeeds
        and reads_agree_with(saved)
        and (old self).is_sound(saved)
        and (old self).gets_unused_pages(saved) {
      @is_reshaped_from(old self, saved)
    }
  }

  bucket = @changed[id]
  if not bucket.must_split(@capacity) { return }
  line = match divide.choose(bucket, @directory.layout, @bucket_count) {
    :separate_cells(line) => line
    :draw(line) => {
      @draw(line)
      line
    }
  }

  upper_id = @split(id, line)
  @split_if_full(id)
  @split_if_full(upper_id)
}

// Only this gives a grid a new line, whether it's growing or being redrawn.
fn Grid.draw(edit self, line: Line) {
  proved require any _, bucket in @changed {
    any sample in bucket.samples { sample.point[line.axis] == line.value }
  }

  claim @directory.layout.has_line(line)
  claim every saved: Saved {
    if succeeds and reads_agree_with(saved) and (old self).is_sound(saved) {
      @is_reshaped_from(old self, saved)
    }
  }

  @directory.draw(edit @pager, line)
  @reshaping.lines_drawn += 1
  prove every saved: Saved {
    if reads_agree_with(saved) and (old self).is_sound(saved) { @is_reshaped_from(old self, saved) }
  } by {
    same_owners_and_buckets(old self, self, saved)
  }
}

// Returns the new bucket, which has the part above the line.
fn Grid.split(edit self, id: BucketId, line: Line) -> BucketId {
  proved require @directory.layout.has_line(line)
  claim every saved: Saved {
    if succeeds
        and reads_agree_with(saved)
        and (old self).is_sound(saved)
        and (old self).gets_unused_pages(saved) {
      @is_reshaped_from(old self, saved)
    }
  }

  (lower, upper) = @changed[id].split(line)
  spec whole = @changed[id]
  upper_id = @pager.allocate()
  if @changed.has(upper_id) { fail Damaged { what: "page {upper_id} has two uses" } }
  @directory.assign(@pager, upper.block, upper_id)
  spec halves = (lower, upper)
  @changed[id] = lower
  @changed[upper_id] = upper
  @bucket_count += 1
  @reshaping.splits += 1
  prove every saved: Saved {
    if reads_agree_with(saved)
        and (old self).is_sound(saved)
        and (old self).gets_unused_pages(saved) {
      @is_reshaped_from(old self, saved)
    }
  } by {
    prove (old self).owner(saved, whole.block.low) == id by { unfold (old self).is_sound(saved) }
    bucket_has_whole_cells(old self, saved, whole.block.low, whole)
    layout.upper_part_fits(@directory.layout, whole.block, line, halves.1.block)
    unfold @directory.layout.fits(halves.1.block)
    prove every point: Point { (old self).owner(saved, point) != upper_id } by {
      unfold (old self).is_sound(saved)
      prove (old self).covers(saved, (old self).owner(saved, point), point)
    }

    split_is_sound(old self, self, saved, id, upper_id, whole, halves.0, halves.1)
  }

  upper_id
}
