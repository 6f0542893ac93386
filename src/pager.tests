import system { FakeDisk }

with Fs, Disk, FileInfo, FileControl = FakeDisk.new()

fn filler(size: Size) -> List<u8> { List.filled_by(size, at => u8((at + size) % 251)) }

fn create_with(contents: [u8]) {
  var pager = create("db")
  pager.write(root, contents)
  expect pager.commit() is :in_place
}

test "a record of any size reads back after a commit" {
  size = each(0, 1, max_body_size, max_body_size + 1, 3 * max_body_size)
  create_with(filler(size))
  expect open("db", :reading).read(root) == filler(size)
  expect not io.exists("db/grid.journal")
}

test "a page file has to be created, and only once" {
  expect open("db", :reading) fails Presence.missing
  _ = create("db")
  expect open("db", :reading) fails Presence.missing
  create_with([])
  expect create("db") fails Presence.exists
}

test "freed pages are used again" {
  var pager = create("db")
  pager.write(root, filler(3 * max_body_size))
  pager.write(root, filler(1))
  record = pager.allocate()
  pager.write(record, filler(2 * max_body_size))
  expect pager.space == Space { page_count: 4 }

  pager.free(record)
  expect Set.of([pager.allocate(), pager.allocate(), pager.allocate()]) == Set.of([u32(2), 3, 4])
}

test "after a power cut, a record is old or new, and new if the commit returned" {
  create_with(filler(5000))
  Disk.power_loss_after = each(0..16)
  committed = {
    var pager = open("db", :writing)
    pager.write(root, filler(9000))
    _ = pager.commit()
    true
  } catch _ {
    false
  }

  Disk.restart(each(0..10))
  found = open("db", :reading).read(root)
  expect found == filler(9000) or (found == filler(5000) and not committed)

  // The next writer finishes what was left.
  expect open("db", :writing).commit() is :in_place
  expect not io.exists("db/grid.journal") and open("db", :reading).read(root) == found
}

test "a change that only reached the journal is read, and the next change keeps it" {
  create_with(filler(5))
  var first = open("db", :writing)
  record = first.allocate()
  first.write(record, filler(7))
  Fs.denied = ["db/grid.pages"]
  expect first.commit() is :only_in_journal(_)

  Fs.denied = []
  expect open("db", :reading).read(record) == filler(7)

  var second = open("db", :writing)
  second.write(root, filler(9))
  expect second.commit() is :in_place and not io.exists("db/grid.journal")
  third = open("db", :reading)
  expect third.read(record) == filler(7) and third.read(root) == filler(9)
}

test "finishing a journal is as safe from a power cut as any other change" {
  create_with(filler(5))
  var first = open("db", :writing)
  kept = first.allocate()
  first.write(kept, filler(7))
  expect first.commit() is :in_place

  var second = open("db", :writing)
  second.write(root, filler(9000))
  Fs.denied = ["db/grid.pages"]
  expect second.commit() is :only_in_journal(_)

  Fs.denied = []
  Disk.power_loss_after = each(0..16)
  { _ = open("db", :writing).commit() } catch _ {}
  Disk.restart(each(0..10))
  third = open("db", :reading)
  expect third.read(root) == filler(9000) and third.read(kept) == filler(7)
}

test "a chain that loops, or a record of the wrong kind, is damage" {
  var pager = create("db")
  expect pager.load<Space>(root) fails Damaged { .. }
  pager.put_page(root, Page { body: [], next: root })
  expect pager.read(root) fails Damaged { .. }
}

test "pages that were added before a failed sync survive the next change and a power cut" {
  create_with(filler(5))
  Fs.syncs_before_failure = each(0..4)
  is_confirmed = {
    var pager = open("db", :writing)
    pager.write(root, filler(9000))
    _ = pager.commit()
    true
  } catch _ {
    false
  }

  Fs.syncs_before_failure = none
  expect open("db", :writing).commit() is :in_place
  Disk.restart(each(0..10))
  found = open("db", :reading).read(root)
  expect found == filler(9000) or (found == filler(5) and not is_confirmed)
}

fn image_of(file: [u8], number: Int) -> [u8] { file[number * page_size..][..page_size] }

fn put_back(earlier: [u8], number: Int) {
  io.open_to_write("db/grid.pages").write_at(number * page_size, image_of(earlier, number))
}

fn change(record: PageNumber, contents: [u8]) {
  var pager = open("db", :writing)
  pager.write(record, contents)
  expect pager.commit() is :in_place
}

test "any mix of a record's old and new pages is damage" {
  create_with(filler(9000))
  earlier = io.read("db/grid.pages")
  change(root, filler(9001))
  old_pages = [0, 1, 2, 3].filter(_ => each(true, false))
  for number in old_pages { put_back(earlier, number) }
  match old_pages.size {
    0 => expect open("db", :reading).read(root) == filler(9001)
    4 => expect open("db", :reading).read(root) == filler(9000)
    else => expect open("db", :reading).read(root) fails Damaged { .. }
  }
}

test "stamps run on past page 0, and an old page of them is damage" {
  var pager = create("db")
  records = List.filled_by(2100, _ => pager.allocate())
  expect pager.commit() is :in_place
  earlier = io.read("db/grid.pages")

  pager = open("db", :writing)
  chain = pager.pages_of(space_page)
  for at in [0, 1500, 2099] { pager.write(records[at], filler(9)) }
  expect pager.commit() is :in_place and chain.size == 3
  expect open("db", :reading).is_accounted_for([root] + records)

  put_back(earlier, each(chain))
  expect open("db", :reading) fails Damaged { .. }
}

test "the space record's other fields fit the room that's left for them" {
  most = u32.max_value()
  space = Space {
    page_count: most,
    first_free: most,
    commit_count: 1 << 56,
    stamps_checksum: most,
    stamps: [0],
  }

  // A longer list of stamps takes up to 9 more bytes for its size.
  expect bytes.encode(space).size + 9 <= max_fields_size
}

test "a journal that comes back is harmless, unless a later change was made" {
  create_with(filler(5))
  var pager = open("db", :writing)
  pager.write(root, filler(6))
  Fs.denied = ["db/grid.pages"]
  expect pager.commit() is :only_in_journal(_)
  Fs.denied = []
  earlier = io.read("db/grid.journal")

  open("db", :writing).copy_journal_to_pages()
  io.save("db/grid.journal", earlier)
  expect open("db", :reading).read(root) == filler(6)

  change(root, filler(7))
  io.save("db/grid.journal", earlier)
  expect open("db", :reading) fails Damaged { what: "the journal is older than the pages" }
}

const unstamped_pages: [u8] = embed "golden/unstamped.pages"

test "a journal from before there were stamps counts until the next change" {
  io.make_folders("db")
  io.save("db/grid.pages", unstamped_pages)
  earlier = Journal { pages: Map.of_pairs([(root, Page { body: filler(6) })]) }
  earlier.save("db/grid.journal")
  expect open("db", :reading).read(root) == filler(6)

  change(root, filler(7))
  expect open("db", :reading).read(root) == filler(7)
  earlier.save("db/grid.journal")
  expect open("db", :reading) fails Damaged { what: "the journal is older than the pages" }
}

// The grid's proofs take this for granted: a record reads as it was last written, and a page that's
// in use is never handed out.
type PageCount = Int where 0 <= it <= 3

type Step =
  | allocate
  | write(pick: u8, PageCount, fill: u8)
  | free(pick: u8)
  | reopen
  | reopen_with_journal

type Steps = List<Step> where it.size <= 30

test "a pager agrees with a plain map of records" (steps: Steps) {
  create_with([])
  var pager = open("db", :writing), model = Map.of_pairs([(root, List<u8>())])
  for step in steps {
    match step {
      :allocate => {
        record = pager.allocate()
        expect record != space_page and model.put(record, []) is none
      }
      :write(pick, page_count, fill) => {
        record = model.keys()[pick % model.size]
        model[record] = List.filled(page_count * max_body_size + fill % 2, fill)
        pager.write(record, model[record])
      }
      :free(pick) => {
        record = model.keys()[pick % model.size]
        if record == root { continue }
        pager.free(record)
        _ = model.swap_remove(record)
      }
      :reopen | :reopen_with_journal => {
        if step is :reopen_with_journal { Fs.denied = ["db/grid.pages"] }
        _ = pager.commit()
        Fs.denied = []
        pager = open("db", :writing)
      }
    }

    expect model.all((record, contents) => pager.read(record) == contents)
    expect pager.is_accounted_for(model.keys())
  }
}

test "freed pages are blanked" {
  create_with(List.filled(9000, u8('x')))
  change(root, [])
  expect not io.read("db/grid.pages").contains("xxxx")
}
