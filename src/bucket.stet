// A bucket, and the rules for when buckets split and merge.
import bytes { Bytes }
import ./block { Block, Line }
import ./sample { Point, Sample }

// How many samples a bucket holds before it splits.
pub type Capacity = Int where 1 <= it

// Which samples a search or a deletion is about. With no label, any label will do.
pub data Query { ranges: Block, label: Text? = none }

pub fn Query.matches(self, sample: Sample) -> Bool {
  @ranges.contains(sample.point) and (@label is none or @label == sample.label)
}

pub type Bucket { pub readonly block: Block, pub readonly samples: Set<Sample> }
  claim every sample in @samples { @block.contains(sample.point) }

pub Bucket is Bytes { is_saved = true }

pub fn Bucket.empty(block: Block) -> Bucket { Bucket { block, samples: Set() } }

// Returns false if the bucket already had this sample.
pub fn Bucket.add(edit self, take sample: Sample) -> Bool {
  require @block.contains(sample.point)
  claim @block == old @block
  claim result == not (old @samples).has(old sample)
  claim every each: Sample {
    @samples.has(each) == ((old @samples).has(each) or each == old sample)
  }

  @samples.put(sample)
}

// Returns false if the bucket didn't have this sample.
pub fn Bucket.take_out(edit self, sample: Sample) -> Bool {
  claim @block == old @block and result == (old @samples).has(sample)
  claim every each: Sample {
    @samples.has(each) == ((old @samples).has(each) and each != sample)
  }

  @samples.swap_remove(sample)
}

pub fn Bucket.matching(self, query: Query) -> Set<Sample> {
  claim every sample: Sample {
    result.has(sample)
      == (@samples.has(sample)
        and (every axis in 0..4 {
          query.ranges.low[axis] <= sample.point[axis] <= query.ranges.high[axis]
        })
        and (query.label is none or query.label == sample.label))
  }

  @samples.filter(sample => query.matches(sample))
}

// Returns how many samples it removed.
pub fn Bucket.remove(edit self, query: Query) -> Int {
  claim @block == old @block and result == old @samples.size - @samples.size
  claim if result == 0 {
    every sample in old @samples { not query.matches(sample) }
  }

  claim every sample: Sample {
    @samples.has(sample) == ((old @samples).has(sample) and not query.matches(sample))
  }

  before = @samples.size
  @samples.retain(sample => not query.matches(sample))
  before - @samples.size
}

// Returns the buckets below and above the line.
pub fn Bucket.split(self, line: Line) -> (Bucket, Bucket) {
  require @block.is_crossed_by(line)

  // Each sample ends up in exactly one half, and nothing else does.
  claim every sample: Sample {
    @samples.has(sample) == (result.0.samples.has(sample) or result.1.samples.has(sample))
      and not (result.0.samples.has(sample) and result.1.samples.has(sample))
  }

  // The halves' blocks are the parts of this one on each side of the line.
  claim every point: Point {
    result.0.block.contains(point) == (@block.contains(point) and point[line.axis] < line.value)
      and result.1.block.contains(point)
        == (@block.contains(point) and point[line.axis] >= line.value)
  }

  (lower, upper) = @block.split(line)
  (
    Bucket { block: lower, samples: @samples.filter(each => each.point[line.axis] < line.value) },
    Bucket { block: upper, samples: @samples.filter(each => each.point[line.axis] >= line.value) },
  )
}

// Returns none, refusing the merge, if the two blocks wouldn't make one.
pub fn Bucket.merge(self, other: Bucket) -> Bucket? {
  claim (result is none) == (@block.join(other.block) is none)
  claim if result is some(merged) {
    @block.join(other.block) == merged.block and every sample: Sample {
      merged.samples.has(sample) == (@samples.has(sample) or other.samples.has(sample))
    }
  }

  Bucket { block: try @block.join(other.block), samples: @samples.union(other.samples) }
}

// A bucket that's over its capacity has to split, unless no line could divide its samples.
pub fn Bucket.must_split(self, capacity: Capacity) -> Bool {
  @samples.size > capacity and @samples.any(sample => sample.point != @samples.key_at(0).point)
}

// Whether so many samples are few enough to share a bucket. A merge leaves 30% of it free, so that
// the next few samples don't split it again.
pub fn is_sparse(sample_count: Int, capacity: Capacity) -> Bool {
  i128(sample_count) * 10 <= i128(capacity) * 7 or sample_count == 1
}
