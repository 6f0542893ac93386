import system { FakeDisk }

with Fs, Disk, FileInfo, FileControl = FakeDisk.new()

test "a directory of several pages keeps its buckets as lines are drawn, and when it's reopened" {
  var pages = pager.create("db")
  var directory = create(edit pages, 100)
  middle = Line { axis: 2, value: 4 }
  directory.draw(edit pages, middle)
  directory.assign(pages, block.everything.split(middle).1, 200)
  for value in [1, 7, 3, 5, 2, 6] {
    for axis in 0..4 { directory.draw(edit pages, Line { axis, value }) }
  }

  var reopened = open(directory.save(edit pages))
  expect reopened.layout.cell_count == 7 * 7 * 8 * 7 and reopened.pages.size == 3

  // A lookup reads one page.
  expect reopened.bucket_at(pages, [9, 9, 9, 9]) == 200
  expect reopened.pages.count(page => not page.entries.is_empty()) == 1

  (lower, upper) = block.everything.split(middle)
  expect reopened.buckets_in(pages, lower).keys() == [100]
  expect reopened.buckets_in(pages, upper).keys() == [200]
}

test "a change to any one cell is saved" {
  var pages = pager.create("db")
  var directory = create(edit pages, 100)
  for value in 1..=5 {
    for axis in 0..4 { directory.draw(edit pages, Line { axis, value }) }
  }

  outline = directory.save(edit pages)
  expect outline.pages.size == 2
  for cell in directory.layout.cells_of(block.everything) {
    var changed = Directory {
      layout: directory.layout,
      pages: outline.pages.map(number => DirectoryPage { number }),
    }

    changed.set(pages, cell, 200)
    _ = changed.save(edit pages)
    changed.pages = outline.pages.map(number => DirectoryPage { number })
    expect changed.get(pages, cell) == 200
  }
}
