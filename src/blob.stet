// A run of bytes that's kept in pages, such as one bitmap.
import ./layout { PageNumber, PageRef, page_size }
import ./pager { Pager, Transaction }

// A page that would be all zeros isn't stored, so a rare variant takes little room.
pub data Blob { size: Size = 0, pages: List<PageRef?> = [] }
  where pages.size == size.ceil_div(page_size)

pub spec fn Blob.uses_page(self, number: Int) -> Bool {
  any page in @pages { page is some(link) and link.number == number }
}

pub fn Blob.page_numbers(self) -> List<PageNumber> {
  claim every number: PageNumber { result.has(number) == @uses_page(number) }

  @pages.filter_map(link => link?.number)
}

pub fn Blob.read(self, from: Pager) -> List<u8> {
  claim before Pager.read(_, link) { @uses_page(link.number) }

  var bytes = List<u8>()
  for page in @pages {
    if page is some(link) { bytes.extend(from.read(link)) } else { bytes.grow_by(page_size, 0) }
  }

  bytes.truncate(@size)
  bytes
}

// Returns a blob of these bytes to take this one's place. Only the pages that differ are written,
// and the two share the rest.
pub fn Blob.rewritten(self, bytes: [u8], edit transaction: Transaction) -> Blob {
  var pages = List<PageRef?>()
  for chunk in bytes.chunks(page_size) {
    page = layout.padded(chunk)
    previous = if pages.size < @pages.size { @pages[pages.size] } else { none }
    if page.all(byte => byte == 0) {
      pages.push(none)
    } else if previous is some(link) and holds(transaction.saved, link, page) {
      pages.push(link)
    } else {
      pages.push(transaction.write(page))
    }
  }

  Blob { size: bytes.size, pages }
}

// Different pages can have the same checksum, so a match only says that it's worth comparing them.
fn holds(saved: Pager, link: PageRef, page: [u8]) -> Bool {
  link.checksum == layout.checksum(page) and saved.read(link) == page
}
