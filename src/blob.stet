// A run of bytes that's kept in pages, such as one bitmap.
import ./layout { PageNumber, PageRef, page_size }
import ./pager { Pager, Pages, Transaction, file_has }

// A page that would be all zeros isn't stored, so a rare variant takes little room.
pub data Blob { size: Size = 0, pages: List<PageRef?> = [] }
  where pages.size == size.ceil_div(page_size)

pub spec fn Blob.uses_page(self, number: Int) -> Bool {
  any page in @pages { page is some(link) and link.number == number }
}

pub fn Blob.page_numbers(self) -> List<PageNumber> {
  claim every number: PageNumber { result.has(number) == @uses_page(number) }

  @pages.filter_map(link => link?.number)
}

spec fn byte_in(page: PageRef?, pages: Pages, at: Int) -> u8 {
  link = page else return 0
  bytes = pages.get(link.number) else return 0
  bytes.get(at) else 0
}

// The blob's byte at a position, in a file that has these pages.
pub spec fn Blob.byte(self, pages: Pages, at: Int) -> u8 {
  if 0 <= at < @size { byte_in(@pages[at / page_size], pages, at % page_size) } else { 0 }
}

pub spec fn Blob.stores(self, pages: Pages, bytes: [u8]) -> Bool {
  bytes.size == @size and every at in 0..@size { bytes[at] == @byte(pages, at) }
}

pub fn Blob.read(self, from: Pager) -> List<u8> {
  claim every pages: Pages {
    if succeeds and file_has(pages) { @stores(pages, result) }
  }

  claim before Pager.read(_, link) { @uses_page(link.number) }

  var bytes = List<u8>()
  for index, page in @pages {
    invariant bytes.size == index * page_size
    invariant every pages: Pages {
      if file_has(pages) {
        every at in 0..bytes.size {
          bytes[at] == byte_in(@pages[at / page_size], pages, at % page_size)
        }
      }
    }

    if page is some(link) { bytes.extend(from.read(link)) } else { bytes.grow_by(page_size, 0) }
  }

  bytes.truncate(@size)
  bytes
}

// Returns a blob of these bytes to take this one's place. Only the pages that differ are written,
// and the two share the rest.
pub fn Blob.rewritten(self, bytes: [u8], edit transaction: Transaction) -> Blob {
  claim every pages: Pages {
    if succeeds and file_has(pages) { result.stores(pages, bytes) }
  }

  var links = List<PageRef?>()
  for index in 0..bytes.size.ceil_div(page_size) {
    invariant links.size == index
    invariant every pages: Pages {
      if file_has(pages) {
        every at in 0..min(index * page_size, bytes.size) {
          bytes[at] == byte_in(links[at / page_size], pages, at % page_size)
        }
      }
    }

    page = layout.padded(bytes[index * page_size..].first_items(page_size))
    previous = if index < @pages.size { @pages[index] } else { none }
    links.push(store_page(page, previous, edit transaction))
  }

  Blob { size: bytes.size, pages: links }
}

fn store_page(page: [u8], previous: PageRef?, edit transaction: Transaction) -> PageRef? {
  require page.size == page_size
  claim every pages: Pages {
    if succeeds and file_has(pages) {
      every at in 0..page_size { byte_in(result, pages, at) == page[at] }
    }
  }

  if page.all(byte => byte == 0) { return none }
  if previous is some(link) and holds(transaction.saved, link, page) { return link }
  transaction.write(page)
}

// Different pages can have the same checksum, so a match only says that it's worth comparing them.
fn holds(saved: Pager, link: PageRef, page: [u8]) -> Bool {
  link.checksum == layout.checksum(page) and saved.read(link) == page
}
