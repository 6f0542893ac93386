// Reads the whole grid file, and fails with the first thing that's wrong with it.
part of grid

// The grid has to be as it was opened.
pub fn Grid.audit(edit self) {
  require @changed.is_empty()

  ids = @buckets_in(block.everything)
  var cell_count = 0, sample_count = 0
  for id in ids {
    // Reading a bucket checks that its samples are inside its block.
    bucket = @bucket(id)
    @audit_bucket(id, bucket)
    cell_count += @directory.layout.cells_of(bucket.block).count()
    sample_count += bucket.samples.size
  }

  // Each bucket has all the cells of its block, so the blocks don't overlap, and this count can
  // only fall short. If it doesn't, no bucket has a cell outside its block.
  damaged_unless(cell_count == @directory.layout.cell_count, "a cell is outside its bucket's block")
  damaged_unless(ids.size == @bucket_count, "the count of buckets is wrong")
  damaged_unless(sample_count == @sample_count, "the count of samples is wrong")
  damaged_unless(
    @pager.is_accounted_for([pager.root] + @directory.page_numbers() + ids),
    "a page is lost, or has two uses",
  )
}

fn Grid.audit_bucket(edit self, id: BucketId, bucket: Bucket) {
  damaged_unless(
    bucket.block.edges().all(edge => @directory.layout.has_line(edge)),
    "bucket {id} ends in the middle of a cell",
  )
  damaged_unless(
    @directory.buckets_in(@pager, bucket.block).keys() == [id],
    "bucket {id} doesn't have all the cells of its block",
  )
  damaged_unless(not bucket.must_split(@capacity), "bucket {id} is over its capacity")
}

fn damaged_unless(is_sound: Bool, what: Str) {
  if not is_sound { fail Damaged { what } }
}
