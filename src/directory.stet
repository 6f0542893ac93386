// The directory says which bucket each cell belongs to. Its pages are read when they're needed.
import ./block { Block, Line }
import ./layout { Cell, Layout }
import ./page { Damaged, PageNumber, max_body_size }
import ./pager { Pager }
import ./sample { Point }

// A bucket is known by its first page.
pub type BucketId = PageNumber

const entry_size = 4
const entries_per_page = max_body_size / entry_size
const entries_size = entries_per_page * entry_size

// `entries` is empty until the page has been read.
type DirectoryPage { number: PageNumber, entries: List<u8> = [], is_changed: Bool = false }

pub type Directory { pub readonly layout: Layout, pages: List<DirectoryPage> }

// What it takes to open the directory again.
pub data Outline { lines: List<Line>, pages: List<PageNumber> }

// A directory of one cell.
pub fn create(edit pager: Pager, bucket: BucketId) -> Directory {
  var directory = Directory { layout: Layout.of([]), pages: [] }
  directory.make_room(edit pager)
  directory.assign(pager, block.everything, bucket)
  directory
}

pub fn open(outline: Outline) -> Directory {
  Directory {
    layout: Layout.of(outline.lines),
    pages: outline.pages.map(number => DirectoryPage { number }),
  }
}

pub fn Directory.save(self, edit pager: Pager) -> Outline {
  for page in @pages {
    if page.is_changed { pager.write(page.number, page.entries) }
  }

  Outline { lines: @layout.lines, pages: @page_numbers() }
}

pub fn Directory.page_numbers(self) -> List<PageNumber> { @pages.map(page => page.number) }

fn Directory.make_room(edit self, edit pager: Pager) {
  while @pages.size * entries_per_page < @layout.cell_count {
    entries = List.filled(entries_size, u8(0))
    @pages.push(DirectoryPage { number: pager.allocate(), entries, is_changed: true })
  }
}

fn DirectoryPage.load(edit self, pager: Pager) {
  if not @entries.is_empty() { return }
  @entries = pager.read(@number)
  if @entries.size != entries_size {
    fail Damaged { what: "page {@number} isn't the directory's" }
  }
}

fn Directory.get(edit self, pager: Pager, cell: Cell) -> BucketId {
  address = @layout.address(cell)
  edit page = @pages[address / entries_per_page]
  page.load(pager)
  page.entries.load_le32(address % entries_per_page * entry_size)
}

fn Directory.set(edit self, pager: Pager, cell: Cell, bucket: BucketId) {
  address = @layout.address(cell)
  edit page = @pages[address / entries_per_page]
  page.load(pager)
  page.entries.store_le32(address % entries_per_page * entry_size, bucket)
  page.is_changed = true
}

pub fn Directory.bucket_at(edit self, pager: Pager, point: Point) -> BucketId {
  @get(pager, @layout.cell_of(point))
}

// The buckets of all the cells that the block touches.
pub fn Directory.buckets_in(edit self, pager: Pager, block: Block) -> Set<BucketId> {
  var buckets = Set<BucketId>()
  for cell in @layout.cells_of(block) { buckets.add(@get(pager, cell)) }
  buckets
}

// Gives all the cells of a block to one bucket.
pub fn Directory.assign(edit self, pager: Pager, block: Block, bucket: BucketId) {
  for cell in @layout.cells_of(block) { @set(pager, cell, bucket) }
}

// Cuts in two each cell that the line crosses. The halves share the bucket that the cell had.
pub fn Directory.draw(edit self, edit pager: Pager, line: Line) {
  @layout.draw(line)
  @make_room(edit pager)
  for cell in @layout.cells_of(line.plane()) {
    @set(pager, cell, @get(pager, cell_below(cell, line)))
  }
}

// Whether the line has different buckets on its two sides anywhere.
pub fn Directory.divides_buckets(edit self, pager: Pager, line: Line) -> Bool {
  for cell in @layout.cells_of(line.plane()) {
    if @get(pager, cell) != @get(pager, cell_below(cell, line)) { return true }
  }

  false
}

// Takes out lines that divide no buckets. Their slabs would leave holes, so the cells that remain
// are copied to new pages.
pub fn Directory.erase(edit self, edit pager: Pager, lines: Set<Line>) {
  layout = Layout.of(@layout.lines.filter(line => not lines.has(line)))
  var smaller = Directory { layout, pages: [] }
  smaller.make_room(edit pager)
  for cell in smaller.layout.cells_of(block.everything) {
    smaller.set(pager, cell, @bucket_at(pager, smaller.layout.corner_of(cell)))
  }

  @free(edit pager)
  self = smaller
}

// Gives back its pages, before it's replaced.
pub fn Directory.free(self, edit pager: Pager) {
  for page in @pages { pager.free(page.number) }
}

fn cell_below(cell: Cell, line: Line) -> Cell {
  var below = cell
  below[line.axis] -= 1
  below
}
