import random
import system { FakeDisk }
import ./correction { Correction, Naming, Reason, Refusal }
import ./sample { Value, blank, max_value }

with Fs, Disk, FileInfo, FileControl = FakeDisk.new()

// With few values, samples often tie, and ranges often end on a line.
type Small = Int where blank <= it <= 5
type Label = a | b | c
data SmallSample { label: Label, values: [Small; 4] }
data SmallQuery { ends: [(Small, Small)?; 4], label: Label? }

// `pick` chooses which stored sample it names.
data SmallRow { pick: u8, results: [Small?; 3] }

type Step =
  | insert(List<SmallSample>)
  | update(List<SmallRow>, Naming)
  | remove(SmallQuery)
  | search(SmallQuery)
  | reopen

type SmallCapacity = Int where 1 <= it <= 5

fn SmallSample.sample(self) -> Sample {
  Sample { label: @label.name, point: [@values[0], @values[1], @values[2], @values[3]] }
}

fn SmallQuery.query(self) -> Query {
  var low = block.everything.low, high = block.everything.high
  for axis, ends in @ends {
    if ends is some((x, y)) { (low[axis], high[axis]) = (min(x, y), max(x, y)) }
  }

  Query { ranges: Block { low, high }, label: @label.map(label => Text(label.name)) }
}

// The model's rule, which uses none of the program's code.
fn is_wanted(query: Query, sample: Sample) -> Bool {
  (every axis in 0..4 {
    query.ranges.low[axis] <= sample.point[axis] <= query.ranges.high[axis]
  }) and (query.label else sample.label) == sample.label
}

const all_samples = Query { ranges: block.everything }

fn expect_search(edit grid: Grid, model: Set<Sample>, query: Query) {
  found = grid.search(query)
  expected = model.filter(sample => is_wanted(query, sample))
  expect found.samples == expected.keys().sorted_by(
    sample => (sample.label[..], sample.point[0], sample.point[1], sample.point[2], sample.point[3])
  )

  // It read each bucket that touches the ranges, once, and no other.
  touching = grid.search(all_samples).buckets_read.filter(read => every axis in 0..4 {
    read.block.low[axis] <= query.ranges.high[axis]
      and query.ranges.low[axis] <= read.block.high[axis]
  })

  expect found.buckets_read.map(read => read.id) == touching.map(read => read.id)
  for read in found.buckets_read {
    expect read.sample_count
      == model.count(sample => is_wanted(Query { ranges: read.block }, sample))
    expect read.match_count
      == expected.count(sample => is_wanted(Query { ranges: read.block }, sample))
  }
}

fn expect_insert(edit grid: Grid, edit model: Set<Sample>, sample: Sample) {
  old_line_count = grid.directory.layout.lines.size
  expect grid.insert(sample) == model.add(sample)
  for line in grid.directory.layout.lines[old_line_count..] {
    expect model.any(stored => stored.point[line.axis] == line.value)
  }
}

// Each bucket that lost samples has merged as far as it may, and none has merged too far.
fn expect_merges(earlier: [BucketRead], later: [BucketRead], capacity: Capacity) {
  for read in later {
    parts = earlier.filter(part => read.block.contains(part.block.low))
    expect parts.size == 1 or may_share(read.sample_count, capacity)
    if parts.all(part => part.match_count == 0) {
      expect parts.size == 1
      continue
    }

    for other in later.filter(other => read.block.join(other.block) is not none) {
      expect not may_share(read.sample_count + other.sample_count, capacity)
    }
  }
}

// The model's rule for how few samples it takes to merge.
fn may_share(sample_count: Int, capacity: Capacity) -> Bool {
  sample_count <= max(capacity * 70 / 100, 1)
}

fn expect_remove(edit grid: Grid, edit model: Set<Sample>, query: Query) {
  old_lines = grid.layout().lines
  old_buckets = grid.search(all_samples).buckets_read.map(read => BucketRead {
    ..read,
    match_count: grid.bucket(read.id).samples.count(sample => is_wanted(query, sample)),
  })

  grid.reshaping = Reshaping {}
  expect grid.remove(query) == model.count(sample => is_wanted(query, sample))
  model.retain(sample => not is_wanted(query, sample))

  buckets = grid.search(all_samples).buckets_read
  if not grid.reshaping.is_redrawn { expect_merges(old_buckets, buckets, grid.capacity) }

  // No line is left that isn't some bucket's edge.
  edges = buckets.flat_map(read => read.block.edges())
  expect Set.of(edges) == Set.of(grid.layout().lines)

  // A redrawn grid takes its lines from the samples that are left. Otherwise no line is new.
  for line in grid.layout().lines {
    is_stored = model.any(stored => stored.point[line.axis] == line.value)
    expect if grid.reshaping.is_redrawn { is_stored } else { old_lines.has(line) }
  }
}

// The model's rule for a row.
fn with_results(sample: Sample, results: [Small?; 3]) -> Sample {
  [acidity, clay, phosphorus, depth] = sample.point
  Sample {
    label: sample.label,
    point: [results[0] else acidity, results[1] else clay, results[2] else phosphorus, depth],
  }
}

// The model's rule for why a row that names these samples is refused, if it is.
fn reason_to_refuse(named: Set<Sample>, results: [Small?; 3], naming: Naming) -> Reason? {
  if naming is :only_sample and named.size > 1 { return :several_stored }
  left = Set.of(named.map(sample => with_results(sample, results)))
  if left.size < named.size { :made_identical } else { none }
}

// A row that has to be refused is then left out.
fn expect_update(edit grid: Grid, edit model: Set<Sample>, rows: [SmallRow], naming: Naming) {
  if model.is_empty() { return }
  var corrections = Corrections { naming }, changes = Map<Sample, Sample>(), unchanged_count = 0
  for line, row in rows {
    picked = model.key_at(row.pick % model.size)
    name = Name { label: picked.label, depth: picked.point[3] }
    if corrections.by_name.has(name) { continue }
    corrections.add(name, Correction {
      line,
      results: [row.results[0], row.results[1], row.results[2]],
    })

    named = model.filter(sample => sample.label == name.label and sample.point[3] == name.depth)
    if reason_to_refuse(named, row.results, naming) is some(reason) {
      expect grid.update(corrections) fails Refusal { line, name, reason }
      _ = corrections.by_name.swap_remove(name)
      continue
    }

    for sample in named {
      corrected = with_results(sample, row.results)
      if corrected == sample { unchanged_count += 1 } else { changes[sample] = corrected }
    }
  }

  grid.reshaping = Reshaping {}
  expect grid.update(corrections) == Updated { changed_count: changes.size, unchanged_count }
  model = Set.of(model.map(sample => changes.get(sample) else sample))
  expect_search(edit grid, model, all_samples)

  buckets = grid.search(all_samples).buckets_read
  expect Set.of(buckets.flat_map(read => read.block.edges())) == Set.of(grid.layout().lines)
  if grid.reshaping.is_redrawn { return }

  // Each bucket that a sample left has merged as far as it may.
  for read in buckets {
    was_left = changes.any(
      (from, to) => read.block.contains(from.point) and not read.block.contains(to.point)
    )
    for other in buckets.filter(other => was_left and read.block.join(other.block) is not none) {
      expect not may_share(read.sample_count + other.sample_count, grid.capacity)
    }
  }
}

fn reopened(take grid: Grid) -> Grid {
  expect grid.commit() is :in_place
  var again = open("db", :writing)
  again.audit()
  again
}

test "a grid agrees with a plain set of samples" (capacity: SmallCapacity, steps: List<Step>) {
  var grid = create("db", capacity), model = Set<Sample>()
  for step in steps {
    match step {
      :insert(samples) => for each in samples {
        expect_insert(edit grid, edit model, each.sample())
      }
      :update(rows, naming) => expect_update(edit grid, edit model, rows, naming)
      :remove(query) => expect_remove(edit grid, edit model, query.query())
      :search(query) => expect_search(edit grid, model, query.query())
      :reopen => grid = reopened(grid)
    }

    expect grid.sample_count == model.size
  }

  grid = reopened(grid)
  expect_search(edit grid, model, all_samples)
}

test "updates agree with a plain set, where each sample has its own label" (
  capacity: SmallCapacity,
  samples: List<SmallSample>,
  sheets: List<List<SmallRow>>,
) {
  var grid = create("db", capacity), model = Set<Sample>()
  for at, each in samples {
    expect_insert(edit grid, edit model, Sample { ..each.sample(), label: "s{at}" })
  }

  for rows in sheets {
    expect_update(edit grid, edit model, rows, :only_sample)
    grid = reopened(grid)
    expect grid.sample_count == samples.size
  }
}

test "updates of each sample agree with a plain set, where most samples are repeat tests" (
  capacity: SmallCapacity,
  samples: List<SmallSample>,
  sheets: List<List<SmallRow>>,
) {
  var grid = create("db", capacity), model = Set<Sample>()
  for each in samples {
    var sample = each.sample()
    sample.point[3] = sample.point[3].floor_mod(2)
    expect_insert(edit grid, edit model, sample)
  }

  stored_count = model.size
  for rows in sheets {
    expect_update(edit grid, edit model, rows, :each_sample)
    grid = reopened(grid)
    expect grid.sample_count == stored_count
  }
}

fn grid_of(capacity: Capacity, points: [Point]) -> Grid {
  var grid = create("db", capacity)
  for at, point in points { _ = grid.insert(Sample { label: "s{at}", point }) }
  grid
}

test "a full bucket draws a line, and its neighbor's cells then separate without one" {
  var grid = grid_of(2, [[1, 1, 0, 0], [5, 1, 0, 0], [6, 8, 0, 0], [7, 9, 0, 0]])
  expect grid.reshaping == Reshaping { splits: 2, lines_drawn: 2 }
  expect grid.directory.layout.cell_count == 4 and grid.bucket_count == 3

  _ = grid.insert(Sample { label: "x", point: [2, 2, 0, 0] })
  _ = grid.insert(Sample { label: "y", point: [2, 9, 0, 0] })
  expect grid.reshaping == Reshaping { splits: 3, lines_drawn: 2 }
}

test "samples with the same measurements stay together, over several pages" {
  var grid = reopened(grid_of(2, List.filled(500, [4, 4, 4, 4])))
  expect grid.bucket_count == 1
  _ = grid.insert(Sample { label: "other", point: [4, 4, 4, 3] })
  grid = reopened(grid)
  expect grid.search(all_samples).buckets_read.map(read => read.sample_count) == [1, 500]
}

test "a line at a stored number divides it from a blank, even at the ends of the scale" {
  value = each(0, max_value)
  var grid = reopened(grid_of(1, [[1, 1, blank, 1], [1, 1, value, 1]]))
  expect grid.layout().lines == [Line { axis: 2, value }]
  expect grid.search(all_samples).buckets_read.map(read => read.sample_count) == [1, 1]
}

fn scattered(count: Size, seed: u64) -> List<Sample> {
  var rng = random.new(seed)
  List.filled_by(count, at => Sample {
    label: "s{at}",
    point: [rng.below(1000), rng.below(1000), rng.below(1000), rng.below(1000)],
  })
}

test "every measurement narrows a search, even after an import that's sorted by one" {
  var grid = create("db", 8)
  expect grid.insert_all(scattered(2000, 1).sorted_by(sample => sample.point)) == 2000
  for axis in 0..4 {
    var read_count = 0
    for value in 0..1000 by 100 {
      read_count += grid.search(Query {
        ranges: block.Line { axis, value }.plane(),
      }).buckets_read.size
    }

    // Of ten searches, the average reads under 30% of the buckets.
    expect read_count < 3 * grid.bucket_count
  }
}

// Three buckets over four cells: one below acidity 5, and two above it, divided at clay 8.
fn three_buckets() -> Grid {
  reopened(grid_of(2, [[1, 1, 0, 0], [5, 1, 0, 0], [6, 8, 0, 0], [7, 9, 0, 0]]))
}

table Fault         | complaint: Str {
  overlapping_block | "bucket 2 doesn't have all the cells of its block"
  shrunken_block    | "a cell is outside its bucket's block"
  ragged_block      | "bucket 2 ends in the middle of a cell"
  extra_bucket      | "the count of buckets is wrong"
  shared_page       | "a page is lost, or has two uses"
  stolen_cell       | "bucket 2 doesn't have all the cells of its block"
  wrong_count       | "the count of samples is wrong"
  overfull          | "bucket 5 is over its capacity"
  lost_page         | "a page is lost, or has two uses"
}

// Saves the bucket below acidity 5 with another block.
fn reshape_first_bucket(edit grid: Grid, high: Point) {
  var bucket = Bucket.empty(Block { low: block.everything.low, high })
  for sample in grid.bucket(2).samples { _ = bucket.add(sample) }
  grid.pager.write(2, bytes.encode(bucket))
}

test "an audit finds faults that checksums can't" {
  var grid = three_buckets()
  grid.audit()
  fault = each(Fault.all)
  match fault {
    :overlapping_block => reshape_first_bucket(edit grid, block.everything.high)
    :shrunken_block => reshape_first_bucket(edit grid, [4, 7, max_value, max_value])
    :ragged_block => reshape_first_bucket(edit grid, [3, max_value, max_value, max_value])
    :extra_bucket => grid.bucket_count += 1
    :shared_page => grid.pager.free(grid.directory.page_numbers()[0])
    :stolen_cell => grid.directory.assign(grid.pager, Block.around([1, 9, 0, 0]), 5)
    :wrong_count => grid.sample_count += 1
    :overfull => grid.capacity = 1
    :lost_page => _ = grid.pager.allocate()
  }

  complaint = {
    grid.audit()
    "none"
  } catch Damaged(e) {
    e.what
  }

  expect complaint == fault.complaint
}

test "a merge that would make an L is refused, and happens once the shapes fit" {
  var grid = three_buckets()
  expect grid.remove(Query { ranges: block.everything, label: "s0" }) == 1
  expect grid.reshaping == Reshaping { merges_refused: 1 } and grid.bucket_count == 3

  grid = reopened(grid)
  expect grid.remove(Query { ranges: block.everything, label: "s2" }) == 1
  expect grid.reshaping == Reshaping { merges_refused: 1 } and grid.bucket_count == 3

  grid = reopened(grid)
  expect grid.remove(Query { ranges: block.everything, label: "s3" }) == 1
  expect grid.reshaping == Reshaping { merges: 2, lines_erased: 2 } and grid.bucket_count == 1
  expect reopened(grid).sample_count == 1
}

test "a refused merge redraws the grid at a quarter of the peak, which earlier commands set" {
  var grid = grid_of(2, [[1, 1, 0, 0], [5, 1, 0, 0], [6, 8, 0, 0], [7, 9, 0, 0]])
  peak_count = each(11, 12)
  grid.peak_count = peak_count
  grid = reopened(grid)
  expect grid.remove(Query { ranges: block.everything, label: "s0" }) == 1
  if peak_count == 12 {
    expect grid.reshaping == Reshaping { is_redrawn: true } and reopened(grid).peak_count == 3
  } else {
    expect grid.reshaping == Reshaping { merges_refused: 1 } and reopened(grid).peak_count == 11
  }
}

// Gives the sample at depth 0 a new acidity.
fn new_acidity(label: Str, acidity: Value) -> (Name, Correction) {
  (Name { label, depth: 0 }, Correction { line: 2, results: [acidity, none, none] })
}

test "an update reshapes nothing if samples stay in their buckets, or swap between full ones" {
  var grid = reopened(grid_of(1, [[1, 0, 0, 0], [5, 0, 0, 0]]))
  expect grid.update(Corrections { by_name: Map.of_pairs([new_acidity("s0", 2)]) }).changed_count
    == 1
  swapped = Map.of_pairs([new_acidity("s0", 6), new_acidity("s1", 1)])
  expect grid.update(Corrections { by_name: swapped }).changed_count == 2
  expect grid.reshaping == Reshaping {}
}

test "an update's refused merge redraws the grid only at a quarter of the peak" {
  var grid = three_buckets()
  is_shrunken = each(false, true)
  grid.peak_count = if is_shrunken { 16 } else { 15 }

  // It empties the bucket below acidity 5, and overfills the one above clay 8.
  row = (Name { label: "s0", depth: 0 }, Correction { line: 2, results: [8, 9, none] })
  expect grid.update(Corrections { by_name: Map.of_pairs([row]) }).changed_count == 1
  expect grid.reshaping
    == if is_shrunken {
      Reshaping { is_redrawn: true }
    } else {
      Reshaping { splits: 1, lines_drawn: 1, merges_refused: 1 }
    }

  expect reopened(grid).sample_count == 4
}

test "a grid that's thinned a slice at a time stays right, and ends as one bucket" {
  var grid = create("db", 3), model = Set<Sample>(), redraw_count = 0, peak_count = 400
  for sample in scattered(400, each(1, 2, 3)) { expect_insert(edit grid, edit model, sample) }
  for step in 1..=12 {
    ranges = block.everything.split(Line { axis: step % 4, value: step * 84 }).0
    expect_remove(edit grid, edit model, Query { ranges })
    if grid.reshaping.is_redrawn {
      expect 4 * model.size <= peak_count
      (redraw_count, peak_count) = (redraw_count + 1, model.size)
    } else {
      expect grid.reshaping.merges_refused == 0 or 4 * model.size > peak_count
    }

    grid = reopened(grid)
    expect grid.peak_count == peak_count
    expect_search(edit grid, model, all_samples)
  }

  expect redraw_count > 0
  expect grid.sample_count == 0 and grid.bucket_count == 1 and grid.layout().cell_count == 1
}

test "a redrawn grid's lines are at values of the samples that are left" {
  var grid = create("db", 3), model = Set<Sample>()
  for sample in scattered(400, each(1, 2, 3)) { expect_insert(edit grid, edit model, sample) }
  expect_remove(edit grid, edit model, Query {
    ranges: block.everything.split(Line { axis: 0, value: 850 }).0,
  })

  expect grid.reshaping.is_redrawn and grid.layout().lines.size > 4
}

test "a split won't overwrite a bucket whose page is listed as free" {
  var grid = grid_of(1, [[1, 0, 0, 0]])
  grid.pager.free(2)
  expect grid.insert(Sample { label: "x", point: [2, 0, 0, 0] }) fails Damaged {
    what: "page 2 has two uses",
  }
}

// Samples with the same measurements, whose labels are long enough to fill a few pages.
fn pile_at(point: Point) -> List<Sample> {
  List.filled_by(6, at => Sample { label: "{at}".repeat(1000), point })
}

// The most times that a deletion reads any one of the pages that continue a bucket.
fn most_rereads(take samples: List<Sample>, capacity: Capacity, query: Query) -> Int {
  var grid = create("db", capacity)
  _ = grid.insert_all(samples)
  grid = reopened(grid)
  first_pages = [0, pager.root] + grid.directory.page_numbers() + grid.buckets_in(block.everything)
  earlier_count = Disk.read_at.calls.size
  _ = grid.remove(query)

  pages = Disk.read_at.calls[earlier_count..].map(call => u32(call.args.at / page.page_size))
  pages
      .filter(number => not first_pages.has(number))
      .group_by(number => number)
      .map((_, reads) => reads.size)
      .max()
    else 0
}

test "a pile of identical samples isn't read again for each merge beside it" {
  others = List.filled_by(50, at => Sample { label: "s", point: [0, 0, at + 1, 0] })
  ranges = block.everything.split(Line { axis: 2, value: 1 }).1
  expect most_rereads(pile_at([0; 4]) + others, 2, Query { ranges }) == 1
}

type Piles = List<SmallSample> where it.size <= 3

// That's once to look for matches, once as a neighbor, and twice if the grid is redrawn.
test "a deletion reads a long bucket at most four times, however many merges it makes" (
  capacity: SmallCapacity,
  piles: Piles,
  varies: [Bool; 4],
  query: SmallQuery,
  seed: u64,
) {
  var samples = scattered(100, seed)
  for edit sample in samples {
    sample.label = "a"
    for axis in 0..4 {
      sample.point[axis] = if varies[axis] { sample.point[axis] / 20 } else { 0 }
    }
  }

  samples.append(piles.flat_map(pile => pile_at(pile.sample().point)))
  expect most_rereads(samples, capacity, query.query()) <= 4
}
