// The layout of a page on disk. Numbers are little-endian, and the rest of the page is zeros.
//
//     checksum (4 bytes) | next page, or 0 (4 bytes) | size of the body (2 bytes) | body
import crc

pub const page_size = 4096
const header_size = 10
pub const max_body_size = page_size - header_size

pub type PageNumber = u32

// A record that's too long for one page goes on in `next`. Page 0 never continues a record, so 0
// stands for none.
pub data Page { body: List<u8>, next: PageNumber = 0 } where body.size <= max_body_size

// The files don't hold what was written to them.
pub data Damaged { what: Text }

// Tells one version of a page from another. It's kept apart from the page, so that a sound page
// that's out of date doesn't have the stamp that's expected of it.
pub type Stamp = u32

// For the pages that hold the stamps, and those that were written before there were any.
pub const no_stamp: Stamp = 0

pub fn Page.stamp(self) -> Stamp { crc.crc32c(crc.crc32c(0, @next.le_bytes()), @body) }

// It covers the page's number and stamp too, to catch one that's from the wrong place or time.
fn checksum(number: PageNumber, stamp: Stamp, image: [u8]) -> u32 {
  crc.crc32c(crc.crc32c(stamp, number.le_bytes()), image[4..])
}

pub fn Page.encode(self, number: PageNumber, stamp: Stamp) -> List<u8> {
  var image = List.filled(page_size, u8(0))
  image.store_le32(4, @next)
  image.store_le16(8, u16(@body.size))
  image[header_size..header_size + @body.size].copy_from(@body)
  sum = checksum(number, stamp, image)
  image.store_le32(0, sum)
  image
}

pub fn decode(number: PageNumber, stamp: Stamp, image: [u8]) -> Page {
  require image.size == page_size

  size = Int(image.load_le16(8))
  if image.load_le32(0) != checksum(number, stamp, image) or size > max_body_size {
    fail Damaged { what: "page {number} fails its checksum" }
  }

  Page { body: image[header_size..header_size + size], next: image.load_le32(4) }
}

test "a page reads back the same" (page: Page, number: PageNumber, stamp: Stamp) {
  expect decode(number, stamp, page.encode(number, stamp)) == page
}

test "a changed byte, another page's number or stamp, and a page of zeros are all noticed" {
  var image = Page { body: [1, 2, 3], next: 9 }.encode(7, 5)
  expect decode(8, 5, image) fails Damaged { .. }
  expect decode(7, each(no_stamp, 4), image) fails Damaged { .. }
  expect decode(0, no_stamp, List.filled(page_size, u8(0))) fails Damaged { .. }

  image[each(0, 4, 8, 10, page_size - 1)] ^= 1
  expect decode(7, 5, image) fails Damaged { .. }
}

test "a page's stamp depends on its body and on the page that follows" {
  stamp = Page { body: [1, 0], next: 9 }.stamp()
  expect each(Page { body: [1], next: 9 }, Page { body: [1, 1], next: 9 }, Page { body: [1, 0] })
      .stamp()
    != stamp
}
