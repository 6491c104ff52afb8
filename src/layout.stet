// The format of a store's file, which is a row of pages. The first two are copies of the header.
// All numbers are little-endian.
//
// A page's checksum is kept in whatever refers to it. That leaves the whole page for data, and also
// catches a write that the disk lost.
import crc

pub const page_size = 4096
pub const header_copies = 2

// The upper limit keeps a page's offset within what a file can have.
pub type PageNumber = Int where header_copies <= it < 1 << 50

pub data PageRef { number: PageNumber, checksum: u32 }

pub fn checksum(bytes: [u8]) -> u32 { crc.crc32c(0, bytes) }

// Returns the bytes followed by enough zeros to fill a page.
pub fn padded(bytes: [u8]) -> List<u8> {
  require bytes.size <= page_size
  claim result.size == page_size

  var page = copy bytes
  page.grow_to(page_size, 0)
  page
}

// A link is a page's number in 8 bytes and its checksum in 4. It's all zeros if there's no page.
const link_size = 12

fn put_link(edit out: List<u8>, link: PageRef?) {
  out.put_le64(u64(link?.number else 0))
  out.put_le32(link?.checksum else 0)
}

fn link_at(page: [u8], at: Size) -> PageRef? {
  number = try PageNumber.of(try Int.of(page.load_le64(at)))
  PageRef { number, checksum: page.load_le32(at + 8) }
}

// The root is the run of bytes from which all other pages are found. It's kept in a chain of
// pages, each of which has a link to the next, and then this many of its bytes.
pub const chain_capacity = page_size - link_size

pub data ChainPage { next: PageRef?, bytes: [u8] }

pub fn ChainPage.encode(self) -> List<u8> {
  var page = List<u8>()
  put_link(edit page, @next)
  page.extend(@bytes)
  padded(page)
}

pub fn ChainPage.decode(page: [u8]) -> ChainPage {
  require page.size == page_size

  ChainPage { next: link_at(page, 0), bytes: page[link_size..] }
}

// A header page has this text, the root's size in 8 bytes, a link to the root's first page, a
// checksum in 4 bytes, and the generation in 8.
pub const signature = "seedbits store 1"

const generation_offset = signature.size + 8 + link_size + 4

// Each commit adds one to the generation, so it tells which of two whole copies is newer. It's
// signed, since recovery needs an older one even for a store that's at 0.
pub type Generation = Int where -(1 << 56) <= it <= 1 << 56

pub data Header { root_size: Size = 0, root: PageRef? = none, generation: Generation = 0 }

pub fn Header.encode(self) -> List<u8> {
  var page = copy signature.bytes
  page.put_le64(u64(@root_size))
  put_link(edit page, @root)

  // Headers had no generation at first, and zeros in its place. The checksum leaves out a
  // generation of 0, so those are still whole.
  var covered = copy page
  if @generation != 0 { covered.put_le64(u64.wrap(@generation)) }
  page.put_le32(checksum(covered))
  page.put_le64(u64.wrap(@generation))
  padded(page)
}

pub proof fn a_header_reads_back(header: Header) { claim Header.decode(header.encode()) == header }

// Returns none unless every byte is as `encode` wrote it.
pub fn Header.decode(page: [u8]) -> Header? {
  if page.size != page_size { return none }
  root_size = try Size.of(try Int.of(page.load_le64(signature.size)))
  generation = try Generation.of(Int.wrap(page.load_le64(generation_offset)))
  header = Header { root_size, root: link_at(page, signature.size + 8), generation }
  if header.encode() == page { header } else { none }
}
