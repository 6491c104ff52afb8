import codec

test "a header reads back" (header: Header) { expect Header.decode(header.encode()) == header }

test "a header with any bit flipped is refused" {
  root = PageRef { number: 7, checksum: 99 }
  var page = Header { root_size: 5000, root, generation: each(-1, 0, 1) }.encode()
  for at in 0..page_size {
    for bit in 0..8 {
      page[at] ^= u8(1) << bit
      expect Header.decode(page) is none
      page[at] ^= u8(1) << bit
    }
  }
}

test "a header from before there were generations is still read" {
  fields = codec.from_hex("430000000000000005000000000000004f20b2b7d9907782") else panic("it's hex")
  expect Header.decode(padded(concat([signature, fields])))
    == Header { root_size: 67, root: PageRef { number: 5, checksum: 0xb7b2204f }, generation: 0 }
}

expect Header.decode(padded([])) is none
expect Header.decode(signature) is none

test "a page of the root's chain reads back" (next: PageRef?, byte: u8) {
  bytes = List.filled(chain_capacity, byte)
  page = ChainPage { next, bytes }.encode()
  expect ChainPage.decode(page) == ChainPage { next, bytes }
}
