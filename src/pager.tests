import system { FakeDisk }

with Fs, Disk, FileInfo, FileControl = FakeDisk.new()

fn filler(size: Size) -> List<u8> { List.filled_by(size, at => u8((at + size) % 251)) }

fn create_with(contents: [u8]) {
  var pager = create("db")
  pager.write(root, contents)
  expect pager.commit() is :in_place
}

test "a record of any size reads back after a commit" {
  size = each(0, 1, max_body_size, max_body_size + 1, 3 * max_body_size)
  create_with(filler(size))
  expect open("db", :reading).read(root) == filler(size)
  expect not io.exists("db/grid.journal")
}

test "a page file has to be created, and only once" {
  expect open("db", :reading) fails Presence.missing
  _ = create("db")
  expect open("db", :reading) fails Presence.missing
  create_with([])
  expect create("db") fails Presence.exists
}

test "freed pages are used again" {
  var pager = create("db")
  pager.write(root, filler(3 * max_body_size))
  pager.write(root, filler(1))
  record = pager.allocate()
  pager.write(record, filler(2 * max_body_size))
  expect pager.space == Space { page_count: 4 }

  pager.free(record)
  expect Set.of([pager.allocate(), pager.allocate(), pager.allocate()]) == Set.of([u32(2), 3, 4])
}

test "after a power cut, a record is old or new, and new if the commit returned" {
  create_with(filler(5000))
  Disk.power_loss_after = each(0..16)
  committed = {
    var pager = open("db", :writing)
    pager.write(root, filler(9000))
    _ = pager.commit()
    true
  } catch _ {
    false
  }

  Disk.restart(each(0..10))
  found = open("db", :reading).read(root)
  expect found == filler(9000) or (found == filler(5000) and not committed)

  // The next writer finishes what was left.
  expect open("db", :writing).commit() is :in_place
  expect not io.exists("db/grid.journal") and open("db", :reading).read(root) == found
}

test "a change that only reached the journal is read, and the next change keeps it" {
  create_with(filler(5))
  var first = open("db", :writing)
  record = first.allocate()
  first.write(record, filler(7))
  Fs.denied = ["db/grid.pages"]
  expect first.commit() is :only_in_journal(_)

  Fs.denied = []
  expect open("db", :reading).read(record) == filler(7)

  var second = open("db", :writing)
  second.write(root, filler(9))
  expect second.commit() is :in_place and not io.exists("db/grid.journal")
  third = open("db", :reading)
  expect third.read(record) == filler(7) and third.read(root) == filler(9)
}

test "finishing a journal is as safe from a power cut as any other change" {
  create_with(filler(5))
  var first = open("db", :writing)
  kept = first.allocate()
  first.write(kept, filler(7))
  expect first.commit() is :in_place

  var second = open("db", :writing)
  second.write(root, filler(9000))
  Fs.denied = ["db/grid.pages"]
  expect second.commit() is :only_in_journal(_)

  Fs.denied = []
  Disk.power_loss_after = each(0..16)
  { _ = open("db", :writing).commit() } catch _ {}
  Disk.restart(each(0..10))
  third = open("db", :reading)
  expect third.read(root) == filler(9000) and third.read(kept) == filler(7)
}

test "a chain that loops, or a record of the wrong kind, is damage" {
  var pager = create("db")
  expect pager.load<Space>(root) fails Damaged { .. }
  pager.put_page(root, Page { body: [], next: root })
  expect pager.read(root) fails Damaged { .. }
}

test "pages that were added before a failed sync survive the next change and a power cut" {
  create_with(filler(5))
  Fs.syncs_before_failure = each(0..4)
  is_confirmed = {
    var pager = open("db", :writing)
    pager.write(root, filler(9000))
    _ = pager.commit()
    true
  } catch _ {
    false
  }

  Fs.syncs_before_failure = none
  expect open("db", :writing).commit() is :in_place
  Disk.restart(each(0..10))
  found = open("db", :reading).read(root)
  expect found == filler(9000) or (found == filler(5) and not is_confirmed)
}
