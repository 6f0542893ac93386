// Removes samples, and merges the buckets that are left sparse.
part of grid

// Returns how many samples it removed.
pub fn Grid.remove(edit self, query: Query) -> Int {
  var thinned = List<BucketId>(), removed_count = 0
  for id in @directory.buckets_in(@pager, query.ranges) {
    var bucket = @bucket(id)
    count = bucket.remove(query)
    if count == 0 { continue }
    removed_count += count
    @changed[id] = bucket
    thinned.push(id)
  }

  @sample_count -= removed_count
  @merge_sparse(thinned)
  removed_count
}

// A bucket that has been absorbed is no longer in `changed`.
fn Grid.merge_sparse(edit self, thinned: [BucketId]) {
  for id in thinned {
    while @changed.has(id) and @absorb_neighbor(id) { @reshaping.merges += 1 }
  }

  // Any sparse neighbors that are left have the wrong shapes.
  var refused = Set<(BucketId, BucketId)>()
  for id in thinned.filter(id => @changed.has(id)) {
    for (other, _) in @sparse_neighbors(id) { refused.add((min(id, other), max(id, other))) }
  }

  @reshaping.merges_refused += refused.size
}

// Returns false if no neighbor can be merged with it.
fn Grid.absorb_neighbor(edit self, id: BucketId) -> Bool {
  for (neighbor_id, neighbor) in @sparse_neighbors(id) {
    merged = @changed[id].merge(neighbor) else continue
    @directory.assign(@pager, neighbor.block, id)
    @changed[id] = merged
    _ = @changed.swap_remove(neighbor_id)
    @pager.free(neighbor_id)
    @bucket_count -= 1
    return true
  }

  false
}

// The neighbors whose samples are few enough to join this bucket's. It looks at one across each
// edge, since a neighbor of the right shape would be the only one there.
fn Grid.sparse_neighbors(edit self, id: BucketId) -> List<(BucketId, Bucket)> {
  (block, size) = (@changed[id].block, @changed[id].samples.size)
  var neighbors = List<(BucketId, Bucket)>()
  if not is_sparse(size, @capacity) { return neighbors }
  for edge in block.edges() {
    neighbor_id = @directory.bucket_at(@pager, block.point_across(edge))
    neighbor = @bucket(neighbor_id)
    if is_sparse(size + neighbor.samples.size, @capacity) {
      neighbors.push((neighbor_id, neighbor))
    }
  }

  neighbors
}
