import system { FakeDisk }
import ./pager

with Fs, Disk, FileInfo, FileControl = FakeDisk.new()

fn save(previous: Blob, bytes: [u8]) -> Blob {
  var transaction = pager.open_to_write("store").begin(previous.page_numbers())
  blob = previous.rewritten(bytes, edit transaction)
  transaction.commit([])
  expect blob.read(pager.open("store")) == bytes
  blob
}

test "a blob reads back as it grows and shrinks" {
  pager.create("store")
  var blob = Blob {}
  for size in [0, 1, page_size - 1, page_size, page_size + 1, 3 * page_size, 10, 0] {
    blob = save(blob, List.filled_by(size, at => u8(at % 251 + 1)))
  }
}

test "only the pages that changed are written, and pages of zeros never are" {
  pager.create("store")
  var bytes = List.filled(4 * page_size, u8(1))
  bytes[page_size..2 * page_size].fill(0)
  first = save(Blob {}, bytes)
  expect first.pages.map(link => link?.number) == [2, none, 3, 4]

  bytes[2 * page_size] = 7
  expect save(first, bytes).pages.map(link => link?.number) == [2, none, 5, 4]
}

test "a changed page is written even if its checksum is the same" {
  pager.create("store")
  before = List.filled(page_size, u8(1))

  // Adding the CRC's own polynomial to a message doesn't change its CRC.
  var after = copy before
  for at, byte in [u8(0xf1), 0x76, 0xec, 0x05, 0x01] { after[at] ^= byte }
  expect layout.checksum(after) == layout.checksum(before)

  _ = save(save(Blob {}, before), after)
}
