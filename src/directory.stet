// The directory says which bucket each cell belongs to. Its pages are read when they're needed.
part proofs/erasing

import bytes { Bytes }
import ./block { Block, Line }
import ./layout { Cell, Layout, in_row, point_below }
import ./page { Damaged, PageNumber, max_body_size }
import ./pager { Pager }
import ./sample { Axis, Point }

// A bucket is known by its first page.
pub type BucketId = PageNumber

const entry_size = 4
const entries_per_page = max_body_size / entry_size
const entries_size = entries_per_page * entry_size

// `entries` is empty until the page has been read.
type DirectoryPage { number: PageNumber, entries: List<u8> = [], is_changed: Bool = false }

pub type Directory { pub readonly layout: Layout, pages: List<DirectoryPage> }

// What it takes to open the directory again.
pub data Outline { lines: List<Line>, pages: List<PageNumber> }

// A build from before blanks would panic at a line at 0. The version makes it refuse the file.
pub Outline is Bytes {
  version = 2

  fn upgrade(take old: OutlineV1) -> Outline { Outline { lines: old.lines, pages: old.pages } }
}

data OutlineV1 { lines: List<Line>, pages: List<PageNumber> }

pub OutlineV1 is Bytes

// A proof can't know what's on disk. So the claims here are about any records that the pager might
// hold, and apply if its answers agree with them.
pub spec data Records { contents: SpecMap<PageNumber, List<u8>> }

pub spec fn pager_holds(records: Records) -> Bool {
  every Pager.read(_, number) returned contents { records.contents.get(number) == contents }
}

spec fn DirectoryPage.entry(self, records: Records, slot: Int) -> BucketId {
  entries = if @entries.is_empty() { records.contents.get(@number) else [] } else { @entries }
  if 0 <= slot and slot * entry_size + entry_size <= entries.size {
    entries.load_le32(slot * entry_size)
  } else {
    0
  }
}

spec fn entry_at(pages: [DirectoryPage], records: Records, address: Int) -> BucketId {
  opaque
  page = pages.get(address / entries_per_page) else return 0
  page.entry(records, address % entries_per_page)
}

pub spec fn Directory.owner_of_cell(self, records: Records, cell: Cell) -> BucketId {
  entry_at(@pages, records, @layout.address_of(cell))
}

// The bucket that a point belongs to, whether or not its page has been read.
pub spec fn Directory.owner(self, records: Records, point: Point) -> BucketId {
  @owner_of_cell(records, @layout.cell_at(point))
}

pub spec fn Directory.is_same_as(self, other: Directory, records: Records) -> Bool {
  identical(@layout, other.layout) and every address: Int {
    entry_at(@pages, records, address) == entry_at(other.pages, records, address)
  }
}

// Whether every point has the same bucket in both, whatever their lines are.
pub spec fn Directory.has_owners_of(self, other: Directory, records: Records) -> Bool {
  every point: Point { @owner(records, point) == other.owner(records, point) }
}

// A directory of one cell.
pub fn create(edit pager: Pager, bucket: BucketId) -> Directory {
  claim every records: Records {
    if succeeds and pager_holds(records) {
      every point: Point { result.owner(records, point) == bucket }
    }
  }

  var directory = Directory { layout: Layout.of([]), pages: [] }
  directory.make_room(edit pager)
  directory.assign(pager, block.everything, bucket)
  directory
}

pub fn open(outline: Outline) -> Directory {
  Directory {
    layout: Layout.of(outline.lines),
    pages: outline.pages.map(number => DirectoryPage { number }),
  }
}

pub fn Directory.save(self, edit pager: Pager) -> Outline {
  for page in @pages {
    if page.is_changed { pager.write(page.number, page.entries) }
  }

  Outline { lines: @layout.lines, pages: @page_numbers() }
}

pub fn Directory.page_numbers(self) -> List<PageNumber> { @pages.map(page => page.number) }

fn Directory.make_room(edit self, edit pager: Pager) {
  claim every records: Records { @is_same_as(old self, records) }

  while @pages.size * entries_per_page < @layout.cell_count {
    entries = List.filled(entries_size, u8(0))
    @pages.push(DirectoryPage { number: pager.allocate(), entries, is_changed: true })
  }
}

inline fn DirectoryPage.load(edit self, pager: Pager) {
  claim if succeeds { not @entries.is_empty() }
  claim every records: Records {
    if succeeds and pager_holds(records) {
      every slot: Int { @entry(records, slot) == (old self).entry(records, slot) }
    }
  }

  if not @entries.is_empty() { return }
  @entries = pager.read(@number)
  if @entries.size != entries_size {
    fail Damaged { what: "page {@number} isn't the directory's" }
  }
}

inline fn Directory.entry(edit self, pager: Pager, address: Size) -> BucketId {
  claim identical(@layout, old @layout)
  claim every records: Records {
    if succeeds and pager_holds(records) {
      @is_same_as(old self, records) and result == entry_at(@pages, records, address)
    }
  }

  edit page = @pages[address / entries_per_page]
  page.load(pager)
  page.entries.load_le32(address % entries_per_page * entry_size)
}

inline fn Directory.set_entry(edit self, pager: Pager, address: Size, bucket: BucketId) {
  claim identical(@layout, old @layout)
  claim every records: Records {
    if succeeds and pager_holds(records) {
      every other: Int {
        entry_at(@pages, records, other)
          == if other == address { bucket } else { entry_at(old @pages, records, other) }
      }
    }
  }

  edit page = @pages[address / entries_per_page]
  page.load(pager)
  page.entries.store_le32(address % entries_per_page * entry_size, bucket)
  page.is_changed = true
}

fn Directory.get(edit self, pager: Pager, cell: Cell) -> BucketId {
  claim identical(@layout, old @layout) and @layout.has_cell(cell)
  claim every records: Records {
    if succeeds and pager_holds(records) {
      @is_same_as(old self, records) and result == @owner_of_cell(records, cell)
    }
  }

  @entry(pager, @layout.address(cell))
}

fn Directory.set(edit self, pager: Pager, cell: Cell, bucket: BucketId) {
  claim identical(@layout, old @layout)
  claim every records: Records {
    if succeeds and pager_holds(records) {
      every other: Cell {
        if @layout.has_cell(other) {
          @owner_of_cell(records, other)
            == if other == cell { bucket } else { (old self).owner_of_cell(records, other) }
        }
      }
    }
  }

  address = @layout.address(cell)
  @set_entry(pager, address, bucket)

  // No other cell changes.
  prove every other: Cell {
    if @layout.has_cell(other) and other != cell {
      0 <= @layout.address_of(other) and @layout.address_of(other) != address
    }
  } by {
    // That's because none shares this one's address.
    layout.cells_have_their_own_addresses(@layout, cell, other)
  }
}

// The bucket of each cell in this one's row.
fn Directory.row(edit self, pager: Pager, cell: Cell, axis: Axis) -> List<BucketId> {
  claim identical(@layout, old @layout)
  claim if succeeds { result.size == @layout.interval_count(axis) }
  claim every records: Records {
    if succeeds and pager_holds(records) {
      @is_same_as(old self, records) and every interval, id in result {
        id == (old self).owner_of_cell(records, in_row(cell, axis, interval))
      }
    }
  }

  addresses = @layout.row_addresses(cell, axis)
  var buckets = List.filled(addresses.size, BucketId(0))
  for at, address in addresses { buckets[at] = @entry(pager, address) }
  buckets
}

fn Directory.set_row(edit self, pager: Pager, first: Cell, axis: Axis, buckets: [BucketId]) {
  proved require first[axis] == 0 and buckets.size == @layout.interval_count(axis)
  claim identical(@layout, old @layout)
  claim every records: Records {
    if succeeds and pager_holds(records) {
      every other: Cell {
        if @layout.has_cell(other) {
          @owner_of_cell(records, other)
            == if in_row(other, axis, 0) == first {
              buckets[other[axis]]
            } else {
              (old self).owner_of_cell(records, other)
            }
        }
      }
    }
  }

  addresses = @layout.row_addresses(first, axis)
  for at, address in addresses {
    invariant every records: Records {
      if pager_holds(records) {
        every other: Cell {
          if @layout.has_cell(other) {
            @owner_of_cell(records, other)
              == if in_row(other, axis, 0) == first and other[axis] < at {
                buckets[other[axis]]
              } else {
                (old self).owner_of_cell(records, other)
              }
          }
        }
      }
    }

    spec cell = in_row(first, axis, at)
    prove every other: Cell {
      if @layout.has_cell(other) { (@layout.address_of(other) == address) == (other == cell) }
    } by {
      layout.cells_have_their_own_addresses(@layout, cell, other)
    }

    @set_entry(pager, address, buckets[at])
  }
}

// The same as `buckets_in` the whole grid, but a row at a time.
pub fn Directory.all_buckets(edit self, pager: Pager) -> Set<BucketId> {
  claim identical(@layout, old @layout)
  claim every records: Records {
    if succeeds and pager_holds(records) {
      @is_same_as(old self, records)
        and (every point: Point { result.has((old self).owner(records, point)) })
        and every id in result {
          any point: Point { (old self).owner(records, point) == id }
        }
    }
  }

  var buckets = Set<BucketId>()
  axis = @layout.longest_axis()
  for first in @layout.rows(axis) {
    invariant every records: Records {
      if pager_holds(records) {
        @is_same_as(old self, records)
          and (every other: Cell {
            if @layout.has_cell(other) and not _rest.has(in_row(other, axis, 0)) {
              buckets.has((old self).owner_of_cell(records, other))
            }
          })
          and every id in buckets {
            any point: Point { (old self).owner(records, point) == id }
          }
      }
    }

    buckets.extend(@buckets_in_row(pager, first, axis))
  }

  buckets
}

fn Directory.buckets_in_row(edit self, pager: Pager, first: Cell, axis: Axis) -> List<BucketId> {
  proved require @layout.has_cell(first)
  claim identical(@layout, old @layout)
  claim every records: Records {
    if succeeds and pager_holds(records) {
      @is_same_as(old self, records)
        and (every other: Cell {
          if @layout.has_cell(other) and in_row(other, axis, 0) == first {
            result.has((old self).owner_of_cell(records, other))
          }
        })
        and every id in result {
          any point: Point { (old self).owner(records, point) == id }
        }
    }
  }

  var row = @row(pager, first, axis)
  prove every other: Cell {
    if in_row(other, axis, 0) == first { other == in_row(first, axis, other[axis]) }
  }

  prove every records: Records {
    every other: Cell {
      if pager_holds(records) and @layout.has_cell(other) and in_row(other, axis, 0) == first {
        row[other[axis]] == (old self).owner_of_cell(records, other)
      }
    }
  }

  prove every records: Records {
    every at in 0..row.size {
      if pager_holds(records) {
        any point: Point { (old self).owner(records, point) == row[at] }
      }
    }
  } by {
    corner = @layout.corner_of(in_row(first, axis, at))
    prove (old self).owner(records, corner) == row[at]
  }

  row.dedup()
  row
}

pub fn Directory.bucket_at(edit self, pager: Pager, point: Point) -> BucketId {
  claim identical(@layout, old @layout)
  claim every records: Records {
    if succeeds and pager_holds(records) {
      @is_same_as(old self, records) and result == @owner(records, point)
    }
  }

  @get(pager, @layout.cell_of(point))
}

// The buckets of all the cells that the block touches.
pub fn Directory.buckets_in(edit self, pager: Pager, block: Block) -> Set<BucketId> {
  claim identical(@layout, old @layout)

  // It gives the bucket of every point in the block, and no other.
  claim every records: Records {
    if succeeds and pager_holds(records) {
      @is_same_as(old self, records)
        and (every point: Point {
          if block.contains(point) { result.has(@owner(records, point)) }
        })
        and every id in result {
          any point: Point { block.contains(point) and @owner(records, point) == id }
        }
    }
  }

  var buckets = Set<BucketId>()
  for cell in @layout.cells_of(block) {
    invariant every records: Records {
      if pager_holds(records) {
        @is_same_as(old self, records)
          and (every other: Cell {
            if @layout.touches(block, other) and not _rest.has(other) {
              buckets.has((old self).owner_of_cell(records, other))
            }
          })
          and every id in buckets {
            any point: Point {
              block.contains(point) and (old self).owner(records, point) == id
            }
          }
      }
    }

    spec inside = @layout.point_in(cell, block)
    prove block.contains(inside) and @layout.cell_at(inside) == cell
    buckets.add(@get(pager, cell))
  }

  prove every point: Point {
    if block.contains(point) { @layout.touches(block, @layout.cell_at(point)) }
  } by {
    layout.block_touches_its_cells(@layout, block, point)
  }

  buckets
}

// Gives all the cells of a block to one bucket.
pub fn Directory.assign(edit self, pager: Pager, block: Block, bucket: BucketId) {
  claim identical(@layout, old @layout)
  claim every records: Records {
    if succeeds and pager_holds(records) {
      every point: Point {
        @owner(records, point)
          == if @layout.touches(block, @layout.cell_at(point)) {
            bucket
          } else {
            (old self).owner(records, point)
          }
      }
    }
  }

  for cell in @layout.cells_of(block) {
    invariant every other: Cell {
      if _rest.has(other) { @layout.touches(block, other) }
    }

    invariant every records: Records {
      if pager_holds(records) {
        every other: Cell {
          if @layout.has_cell(other) {
            @owner_of_cell(records, other)
              == if @layout.touches(block, other) and not _rest.has(other) {
                bucket
              } else {
                (old self).owner_of_cell(records, other)
              }
          }
        }
      }
    }

    @set(pager, cell, bucket)
  }
}

// Cuts in two each cell that the line crosses. The halves share the bucket that the cell had.
pub fn Directory.draw(edit self, edit pager: Pager, line: Line) {
  claim @layout.has_line(line)
  claim every records: Records {
    if succeeds and pager_holds(records) { @has_owners_of(old self, records) }
  }

  @layout.draw(line)
  @make_room(edit pager)

  @fill_slab(pager, line)
}

// Gives each cell that's just above a new line the bucket of the cell below it.
fn Directory.fill_slab(edit self, pager: Pager, line: Line) {
  claim identical(@layout, old @layout)
  claim every records: Records {
    if succeeds and pager_holds(records) {
      every cell: Cell {
        if @layout.has_cell(cell) {
          @owner_of_cell(records, cell)
            == (old self).owner_of_cell(records, @layout.kept_half(cell, line))
        }
      }
    }
  }

  spec interval = @layout.scales[line.axis].interval_of(line.value)
  proof layout.plane_touches_one_slab(@layout, line)
  for cell in @layout.cells_of(line.plane()) {
    invariant identical(@layout, old @layout)
    invariant every other: Cell {
      if _rest.has(other) { @layout.has_cell(other) and other[line.axis] == interval }
    }

    invariant every records: Records {
      if pager_holds(records) {
        every other: Cell {
          if @layout.has_cell(other) and not _rest.has(other) {
            @owner_of_cell(records, other)
              == (old self).owner_of_cell(records, (old @layout).kept_half(other, line))
          }
        }
      }
    }

    below = cell_below(cell, line)
    prove below == @layout.kept_half(cell, line) and below == @layout.kept_half(below, line)
    bucket = @get(pager, below)
    prove @layout.has_cell(below) and below[line.axis] != interval
    prove every records: Records {
      if pager_holds(records) { bucket == (old self).owner_of_cell(records, below) }
    }

    @set(pager, cell, bucket)
  }
}

// Whether each point on the line has the same bucket as the one just below it.
pub spec fn Directory.is_idle(self, records: Records, line: Line) -> Bool {
  every point: Point {
    if point[line.axis] == line.value {
      @owner(records, point) == @owner(records, point_below(point, line.axis))
    }
  }
}

// Whether the line has different buckets on its two sides anywhere.
pub fn Directory.divides_buckets(edit self, pager: Pager, line: Line) -> Bool {
  claim identical(@layout, old @layout)
  claim every records: Records {
    if succeeds and pager_holds(records) {
      @is_same_as(old self, records) and (result or (old self).is_idle(records, line))
    }
  }

  spec interval = @layout.scales[line.axis].interval_of(line.value)
  proof layout.plane_touches_one_slab(@layout, line)
  for cell in @layout.cells_of(line.plane()) {
    invariant identical(@layout, old @layout)
    invariant every other: Cell {
      if _rest.has(other) { @layout.has_cell(other) and other[line.axis] == interval }
    }

    invariant every records: Records {
      if pager_holds(records) {
        @is_same_as(old self, records) and every other: Cell {
          if @layout.has_cell(other) and other[line.axis] == interval and not _rest.has(other) {
            (old self).owner_of_cell(records, other)
              == (old self).owner_of_cell(records, @layout.kept_half(other, line))
          }
        }
      }
    }

    if @get(pager, cell) != @get(pager, cell_below(cell, line)) { return true }
  }

  prove every point: Point {
    if point[line.axis] == line.value {
      @layout.cell_at(point)[line.axis] == interval
        and (@layout.cell_at(point_below(point, line.axis)) == @layout.cell_at(point)
          or @layout.cell_at(point_below(point, line.axis))
            == @layout.kept_half(@layout.cell_at(point), line))
    }
  } by {
    layout.step_down(@layout, point, line)
  }

  false
}

// Takes out lines that divide no buckets. Their slabs would leave holes, so the cells that remain
// are copied to new pages.
pub fn Directory.erase(edit self, edit pager: Pager, lines: Set<Line>) {
  claim every records: Records {
    if succeeds
        and pager_holds(records)
        and every line in lines { (old self).is_idle(records, line) } {
      @has_owners_of(old self, records)
    }
  }

  kept_lines = @layout.lines.filter(line => not lines.has(line))
  var smaller = Directory { layout: Layout.of(kept_lines), pages: [] }
  spec kept = smaller.layout

  // Only the erased lines are gone.
  prove every line: Line {
    if (old @layout).has_line(line) and not lines.has(line) { kept.has_line(line) }
  }

  smaller.make_room(edit pager)
  axis = smaller.layout.longest_axis()
  sources = smaller.layout.scales[axis].starts.map(start => @layout.scales[axis].interval_of(start))
  for cell in smaller.layout.rows(axis) {
    invariant every records: Records {
      if pager_holds(records) {
        @is_same_as(old self, records) and every other: Cell {
          if kept.has_cell(other) and not _rest.has(in_row(other, axis, 0)) {
            smaller.owner_of_cell(records, other)
              == (old self).owner(records, kept.corner_at(other))
          }
        }
      }
    }

    row = @row(pager, @layout.cell_of(smaller.layout.corner_of(cell)), axis)
    buckets = sources.map(source => row[source])
    prove every other: Cell {
      if kept.has_cell(other) and in_row(other, axis, 0) == cell {
        @layout.cell_at(kept.corner_at(other))
          == in_row(@layout.cell_at(kept.corner_at(cell)), axis, sources[other[axis]])
      }
    }

    prove every records: Records {
      every other: Cell {
        if pager_holds(records) and kept.has_cell(other) and in_row(other, axis, 0) == cell {
          buckets[other[axis]] == (old self).owner(records, kept.corner_at(other))
        }
      }
    }

    smaller.set_row(pager, cell, axis, buckets)
  }

  prove every records: Records {
    if every line in lines { (old self).is_idle(records, line) } {
      every point: Point {
        (old self).owner(records, point)
          == (old self).owner(records, kept.corner_at(kept.cell_at(point)))
      }
    }
  } by {
    prove every point: Point {
      (old self).owner(records, point)
        == (old self).owner(records, kept.corner_at(kept.cell_at(point)))
    } by {
      corner_has_the_same_owner(old self, records, kept, lines, point)
    }
  }

  @free(edit pager)
  self = smaller
}

// Gives back its pages, before it's replaced.
pub fn Directory.free(self, edit pager: Pager) {
  for page in @pages { pager.free(page.number) }
}

fn cell_below(cell: Cell, line: Line) -> Cell {
  var below = cell
  below[line.axis] -= 1
  below
}
