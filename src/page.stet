// The layout of a page on disk. Numbers are little-endian, and the rest of the page is zeros.
//
//     checksum (4 bytes) | next page, or 0 (4 bytes) | size of the body (2 bytes) | body
import crc

pub const page_size = 4096
const header_size = 10
pub const max_body_size = page_size - header_size

pub type PageNumber = u32

// A record that's too long for one page goes on in `next`. Page 0 never continues a record, so 0
// stands for none.
pub data Page { body: List<u8>, next: PageNumber = 0 } where body.size <= max_body_size

// The files don't hold what was written to them.
pub data Damaged { what: Text }

// It covers the page's number too, to catch a page that was written in the wrong place.
fn checksum(number: PageNumber, image: [u8]) -> u32 {
  crc.crc32c(crc.crc32c(0, number.le_bytes()), image[4..])
}

pub fn Page.encode(self, number: PageNumber) -> List<u8> {
  var image = List.filled(page_size, u8(0))
  image.store_le32(4, @next)
  image.store_le16(8, u16(@body.size))
  image[header_size..header_size + @body.size].copy_from(@body)
  sum = checksum(number, image)
  image.store_le32(0, sum)
  image
}

pub fn decode(number: PageNumber, image: [u8]) -> Page {
  require image.size == page_size

  size = Int(image.load_le16(8))
  if image.load_le32(0) != checksum(number, image) or size > max_body_size {
    fail Damaged { what: "page {number} fails its checksum" }
  }

  Page { body: image[header_size..header_size + size], next: image.load_le32(4) }
}

test "a page reads back the same" (page: Page, number: PageNumber) {
  expect decode(number, page.encode(number)) == page
}

test "a changed byte, another page's number and a page of zeros are all noticed" {
  var image = Page { body: [1, 2, 3], next: 9 }.encode(7)
  expect decode(8, image) fails Damaged { .. }
  expect decode(0, List.filled(page_size, u8(0))) fails Damaged { .. }

  image[each(0, 4, 8, 10, page_size - 1)] ^= 1
  expect decode(7, image) fails Damaged { .. }
}
