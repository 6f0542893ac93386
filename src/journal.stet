// The journal holds the new contents of every page that a change touches. Saving it commits the
// change. Until it's removed, its pages count in place of those in the page file.
import bytes { Bytes }
import crc
import io
import ./page { Damaged, Page, PageNumber }

pub data Journal { pages: Map<PageNumber, Page> = Map() }

Journal is Bytes { is_saved = true }

const checksum_size = 4

// It's all or nothing, so a journal is never torn, and one that fails its checksum is damaged.
pub fn Journal.save(self, path: Path) {
  claim if succeeds { io.save(durable: true) returned _ }

  var saved = bytes.encode(self)
  saved.put_le32(crc.crc32c(0, saved))
  io.save(path, saved)
}

// With no file, the journal is empty.
pub fn load(path: Path) -> Journal {
  saved = io.read(path) catch io.Error { reason: :missing, .. } { return Journal {} }
  end = saved.size - checksum_size
  if end < 0 or saved.load_le32(end) != crc.crc32c(0, saved[..end]) {
    fail Damaged { what: "the journal fails its checksum" }
  }

  bytes.try_decode<Journal>(saved[..end]) else fail Damaged { what: "the journal can't be read" }
}
