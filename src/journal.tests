import system { FakeDisk }

with Fs, Disk, FileInfo, FileControl = FakeDisk.new()

test "a journal reads back the same" (journal: Journal) {
  expect load("journal") == Journal {}
  journal.save("journal")
  expect load("journal") == journal
}

test "a journal that was cut or changed is refused" {
  Journal { pages: Map.of_pairs([(PageNumber(3), Page { body: [1, 2] })]) }.save("journal")
  var saved = io.read("journal")
  at = each(0..saved.size)
  if each(true, false) { saved.truncate(at) } else { saved[at] ^= 1 }
  io.save("journal", saved)
  expect load("journal") fails Damaged { .. }
}
