// Keeps records of any length in a file of pages, and changes them all at once or not at all.
//
// A record is a chain of pages, and is known by its first. The record at page 0 says which pages
// are in use, and which version of each is the current one.
import bytes { Bytes }
import crc
import io
import ./journal { Journal }
import ./page { Damaged, Page, PageNumber, Stamp, max_body_size, no_stamp, page_size }

// The free pages are chained through `next`, as a record's are.
//
// `stamps` has four bytes for each page. It comes last, so that the other fields are all in page 0.
// The pages that it runs on to have no stamps, and `stamps_checksum` covers them instead.
data Space {
  page_count: PageNumber,
  first_free: PageNumber = 0,
  commit_count: Size = 0,
  stamps_checksum: u32 = 0,
  stamps: List<u8> = [],
}

Space is Bytes { is_saved = true }

const space_page: PageNumber = 0
const stamp_size = 4

// The most that a Space takes besides its stamps.
const max_fields_size = 64

fn Space.stamp_of(self, number: PageNumber) -> Stamp {
  @stamps.le32(Int(number) * stamp_size) else no_stamp
}

fn Space.set_stamp(edit self, number: PageNumber, stamp: Stamp) {
  @stamps.grow_to(Int(@page_count) * stamp_size, 0)
  @stamps.store_le32(Int(number) * stamp_size, stamp)
}

// The record that's there from the start, where the caller says where its others are.
pub const root: PageNumber = 1

pub type Presence = missing | exists

// Changes wait in `journal` until they're committed. It starts as the journal that the last run
// left behind, if any. So a reader sees that run's change without writing, and a writer finishes it
// as part of its own commit. Recovery needs nothing else.
pub program_only type Pager {
  folder: Path,
  lock: io.Lock,
  file: io.File?,
  journal: Journal,
  found_journal: Bool,
  space: Space,
}

pub type Access = reading | writing

fn pages_path(folder: Path) -> Path { "{folder}/grid.pages" }
fn journal_path(folder: Path) -> Path { "{folder}/grid.journal" }

// Waits for any writer to finish. A writer also waits for the readers.
fn attach(folder: Path, access: Access) -> Pager {
  lock = io.lock("{folder}/", shared: access is :reading)
  file = some(io.open(pages_path(folder))) catch io.Error { reason: :missing, .. } { none }
  journal = journal.load(journal_path(folder))
  found_journal = not journal.pages.is_empty()
  Pager { folder, lock, file, journal, found_journal, space: Space { page_count: root + 1 } }
}

fn Pager.is_blank(self) -> Bool { @file is none and @journal.pages.is_empty() }

// Starts a page file with an empty root record. It isn't there until it's committed.
pub fn create(folder: Path) -> Pager {
  io.make_folders(folder)
  var pager = attach(folder, :writing)
  if not pager.is_blank() { fail Presence.exists }
  pager.put_page(space_page, Page { body: [] })
  pager.put_page(root, Page { body: [] })
  pager
}

pub fn open(folder: Path, access: Access) -> Pager {
  if not io.exists(folder) { fail Presence.missing }
  var pager = attach(folder, access)
  if pager.is_blank() { fail Presence.missing }
  pager.load_space()
  if pager.found_journal { pager.check_journal_is_current() }
  if pager.file_size() > Int(pager.space.page_count) * page_size {
    fail Damaged { what: "page 0 doesn't count all the pages that there are" }
  }

  pager
}

fn Pager.file_size(self) -> Int {
  if @file is some(file) { file.size() } else { 0 }
}

fn Pager.load_space(edit self) {
  // Until the page count is known, a chain may go one past the pages that there are.
  @space = Space { page_count: PageNumber(@file_size() / page_size + @journal.pages.size + 1) }
  space = @load<Space>(space_page)
  if space.stamps_checksum != crc.crc32c(0, space.stamps) {
    fail Damaged { what: "page 0 doesn't match the pages that continue it" }
  }

  @space = space
}

// A journal from an earlier change would hide the later ones.
fn Pager.check_journal_is_current(edit self) {
  journal = replace(edit @journal, Journal {})
  space = replace(edit @space, Space { page_count: 0 })

  // The journal is there to mend pages that a crash left half written.
  @load_space() catch Damaged(_) {}

  // Only a journal from before commits were counted can lack page 0.
  journal_count = if journal.pages.has(space_page) { space.commit_count } else { 0 }
  if @space.commit_count > journal_count {
    fail Damaged { what: "the journal is older than the pages" }
  }

  (@journal, @space) = (journal, space)
}

fn Pager.page(self, number: PageNumber) -> Page {
  if @journal.pages.get(number) is some(page) { return page }
  if @file is some(file) and file.read_exact(Int(number) * page_size, page_size) is some(image) {
    return page.decode(number, @space.stamp_of(number), image)
  }

  fail Damaged { what: "page {number} is missing" }
}

fn Pager.put_page(edit self, number: PageNumber, take page: Page) { @journal.pages[number] = page }

// Calls `visit` with each page of a chain.
fn Pager.follow(self, first: PageNumber, visit: fn(PageNumber, Page)) {
  var number = first
  for _ in 0..Int(@space.page_count) {
    page = @page(number)
    visit(number, page)
    if page.next == 0 { return }
    number = page.next
  }

  fail Damaged { what: "the chain at page {first} never ends" }
}

fn Pager.pages_of(self, record: PageNumber) -> List<PageNumber> {
  var numbers = List<PageNumber>()
  @follow(record, (number, _) => numbers.push(number))
  numbers
}

pub fn Pager.read(self, record: PageNumber) -> List<u8> {
  var contents = List<u8>()
  @follow(record, (_, page) => contents.extend(page.body))
  contents
}

pub fn Pager.load<T: Bytes<bytes.Anywhere> + Owned>(self, record: PageNumber) -> T {
  bytes.try_decode<T>(@read(record)) else fail Damaged { what: "page {record} can't be read" }
}

// Returns a new, empty record.
pub fn Pager.allocate(edit self) -> PageNumber {
  var number = @space.first_free
  if number == 0 {
    number = @space.page_count
    @space.page_count += 1
  } else {
    @space.first_free = @page(number).next
  }

  @put_page(number, Page { body: [] })
  number
}

pub fn Pager.free(edit self, record: PageNumber) {
  for number in @pages_of(record) {
    @put_page(number, Page { body: [], next: @space.first_free })
    @space.first_free = number
  }
}

pub fn Pager.write(edit self, record: PageNumber, contents: [u8]) {
  old_tail = @page(record).next
  if old_tail != 0 { @free(old_tail) }

  var number = record, rest = contents
  while rest.size > max_body_size {
    next = @allocate()
    @put_page(number, Page { body: rest[..max_body_size], next })
    (number, rest) = (next, rest[max_body_size..])
  }

  @put_page(number, Page { body: rest })
}

// Whether each page is either free or in exactly one of these records.
pub fn Pager.is_accounted_for(self, records: [PageNumber]) -> Bool {
  var numbers = @pages_of(space_page) + records.flat_map(record => @pages_of(record))
  if @space.first_free != 0 { numbers.append(@pages_of(@space.first_free)) }
  numbers.sorted() == List.filled_by(@space.page_count, number => PageNumber(number))
}

// The change is safe either way. If it's only in the journal, the next commit copies it.
pub type Committed = in_place | only_in_journal(io.Error)

pub fn Pager.commit(take self) -> Committed {
  claim before io.File.write_at(_, _, _) { Journal.save returned _ }
  claim before io.File.resize(_, _) { Journal.save returned _ }
  claim before io.remove(_, _) { io.File.sync returned _ }
  claim before io.remove(_, _) {
    after io.File.write_at(_, _, _) returned _ { io.File.sync returned _ }
  }

  claim if succeeds and not (old @journal.pages).is_empty() { Journal.save returned _ }

  if @journal.pages.is_empty() { return :in_place }
  @put_space()
  @journal.save(journal_path(@folder))
  @copy_journal_to_pages() catch e { return :only_in_journal(e) }
  :in_place
}

// Stamps the changed pages, and adds the space record to them. It can't use `write`, since each
// page that the record takes changes what it says.
fn Pager.put_space(edit self) {
  var chain = @pages_of(space_page)
  while chain.size * max_body_size < max_fields_size + Int(@space.page_count) * stamp_size {
    chain.push(@allocate())
  }

  for number, page in @journal.pages { @space.set_stamp(number, page.stamp()) }
  for number in chain { @space.set_stamp(number, no_stamp) }
  @space.stamps_checksum = crc.crc32c(0, @space.stamps)
  @space.commit_count += 1

  contents = bytes.encode(@space)
  var rest = contents[..]
  for at, number in chain {
    body = rest.first_items(max_body_size)
    @put_page(number, Page { body, next: chain.get(at + 1) else 0 })
    rest = rest[body.size..]
  }

  if not rest.is_empty() {
    panic("the space record's other fields fit in `max_fields_size`")
  }
}

fn Pager.copy_journal_to_pages(self) {
  file = io.open_to_write(pages_path(@folder))
  if @found_journal { @cut_journaled_tail(file) }
  for number, page in @journal.pages {
    file.write_at(Int(number) * page_size, page.encode(number, @space.stamp_of(number)))
  }

  file.sync()

  // If a power cut brings the journal back, it only repeats what the pages say. They don't change
  // again until another journal has replaced it.
  io.remove(journal_path(@folder), durable: false)
}

// If the last run's sync failed, the space that it added to the file may never reach the disk, even
// if it's written and synced again. It has to be cut off first. The journal has all of its pages.
fn Pager.cut_journaled_tail(self, file: io.File) {
  var kept_count = @space.page_count
  while kept_count > 0 and @journal.pages.has(kept_count - 1) { kept_count -= 1 }
  file.resize(min(file.size(), Int(kept_count) * page_size))
}
