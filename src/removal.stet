// Removes samples, and merges the buckets that are left sparse.
part of grid

// Returns how many samples it removed.
pub fn Grid.remove(edit self, query: Query) -> Int {
  var thinned = List<BucketId>(), removed_count = 0
  for id in @directory.buckets_in(@pager, query.ranges) {
    var bucket = @bucket(id)
    count = bucket.remove(query)
    if count == 0 { continue }
    removed_count += count
    @changed[id] = bucket
    thinned.push(id)
  }

  @sample_count -= removed_count
  crossed = @merge_sparse(thinned)
  refused_count = @count_refused_merges(thinned)
  if refused_count > 0 and @sample_count <= @peak_count / 4 {
    @redraw()
  } else {
    @reshaping.merges_refused += refused_count
    @erase_idle_lines(crossed)
  }

  removed_count
}

// Merges can jam, with sparse buckets arranged like a pinwheel's blades, so that no two make a
// block. This starts again from one bucket. It waits until three quarters of the samples have gone,
// so it costs less than deleting them did.
fn Grid.redraw(edit self) {
  var samples = List<Sample>()
  for id in @directory.buckets_in(@pager, block.everything) {
    samples.append(@bucket(id).samples.keys())
    @pager.free(id)
  }

  @directory.free(edit @pager)
  first = @pager.allocate()
  @directory = directory.create(edit @pager, first)
  @changed = Map.of_pairs([(first, Bucket.empty(block.everything))])
  (@sample_count, @peak_count, @bucket_count) = (0, 0, 1)
  _ = @insert_all(samples)
  @reshaping = Reshaping { is_redrawn: true }
}

// Returns the lines that it merged across. An absorbed bucket is no longer in `changed`.
fn Grid.merge_sparse(edit self, thinned: [BucketId]) -> Set<Line> {
  var crossed = Set<Line>()
  for id in thinned {
    while @changed.has(id) and @absorb_neighbor(id) is some(edge) {
      crossed.add(edge)
      @reshaping.merges += 1
    }
  }

  crossed
}

// After the merges, any sparse neighbors that are left have the wrong shapes.
fn Grid.count_refused_merges(edit self, thinned: [BucketId]) -> Int {
  var pairs = Set<(BucketId, BucketId)>()
  for id in thinned.filter(id => @changed.has(id)) {
    for other in @sparse_neighbors(id) { pairs.add((min(id, other.id), max(id, other.id))) }
  }

  pairs.size
}

fn Grid.erase_idle_lines(edit self, crossed: Set<Line>) {
  idle = crossed.filter(line => not @directory.divides_buckets(@pager, line))
  if not idle.is_empty() { @directory.erase(edit @pager, idle) }
  @reshaping.lines_erased += idle.size
}

// Returns the line that was between them, or none if no neighbor can be merged with this bucket.
fn Grid.absorb_neighbor(edit self, id: BucketId) -> Line? {
  for neighbor in @sparse_neighbors(id) {
    merged = @changed[id].merge(neighbor.bucket) else continue
    @directory.assign(@pager, neighbor.bucket.block, id)
    @changed[id] = merged
    _ = @changed.swap_remove(neighbor.id)
    @pager.free(neighbor.id)
    @bucket_count -= 1
    return neighbor.edge
  }

  none
}

data Neighbor { id: BucketId, bucket: Bucket, edge: Line }

// The neighbors whose samples are few enough to join this bucket's. It looks at one across each
// edge, since a neighbor of the right shape would be the only one there.
fn Grid.sparse_neighbors(edit self, of: BucketId) -> List<Neighbor> {
  (block, size) = (@changed[of].block, @changed[of].samples.size)
  var neighbors = List<Neighbor>()
  if not is_sparse(size, @capacity) { return neighbors }
  for edge in block.edges() {
    id = @directory.bucket_at(@pager, block.point_across(edge))
    bucket = @bucket(id)
    if is_sparse(size + bucket.samples.size, @capacity) {
      neighbors.push(Neighbor { id, bucket, edge })
    }
  }

  neighbors
}
