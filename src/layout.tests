test "a header reads back" (header: Header) { expect Header.decode(header.encode()) == header }

test "a header with any bit flipped is refused" {
  var page = Header { root_size: 5000, root: PageRef { number: 7, checksum: 99 } }.encode()
  for at in 0..page_size {
    for bit in 0..8 {
      page[at] ^= u8(1) << bit
      expect Header.decode(page) is none
      page[at] ^= u8(1) << bit
    }
  }
}

expect Header.decode(padded([])) is none
expect Header.decode(signature) is none

test "a page of the root's chain reads back" (next: PageRef?, byte: u8) {
  bytes = List.filled(chain_capacity, byte)
  page = ChainPage { next, bytes }.encode()
  expect ChainPage.decode(page) == ChainPage { next, bytes }
}
