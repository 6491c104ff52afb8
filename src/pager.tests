import io
import system { FakeDisk }

with Fs, Disk, FileInfo, FileControl = FakeDisk.new()

// A root whose bytes depend on both the version and their position.
fn sample_root(version: u8, size: Size = 5000) -> List<u8> {
  List.filled_by(size, at => u8(at % 251) ^ version)
}

fn save_root(root: [u8]) { open_to_write("store").begin([]).commit(root) }

fn flip_bit(page: Int, offset: Int) { Fs.files["store"][page * page_size + offset] ^= 1 }

// An offset in a header page, halfway through the root's size.
const in_root_size = layout.signature.size + 4

test "a root of any size reads back" {
  create("store")
  expect open("store").root.is_empty()
  root = sample_root(1, each(0, 1, layout.chain_capacity, layout.chain_capacity + 1, 20_000))
  save_root(root)
  expect open("store").root == root
  expect Fs.files["store"].size % page_size == 0
}

test "a store isn't created over another file, and another file isn't taken for a store" {
  Fs.files["store"] = List.filled(each(0, 10, 10_000), u8('x'))
  expect create("store") fails io.Error { reason: :exists, .. }
  expect open_to_write("store") fails Damage.not_a_store
}

test "a reachable page is kept, and the others are reused" {
  create("store")
  var transaction = open_to_write("store").begin([])
  kept = transaction.write(sample_root(9, page_size))
  transaction.commit("root")
  for version in 0..20 {
    open_to_write("store").begin([kept.number]).commit(sample_root(u8(version)))
  }

  pager = open("store")
  expect pager.read(kept) == sample_root(9, page_size)
  expect pager.page_count <= 8
}

test "an abandoned transaction changes nothing, and its pages are given back" {
  create("store")
  save_root("one")
  before = copy Fs.files["store"]
  var transaction = open_to_write("store").begin([])
  for _ in 0..5 { _ = transaction.write(sample_root(2, page_size)) }
  _ = take transaction
  expect open("store").root == "one".bytes

  _ = open_to_write("store").begin([])
  expect Fs.files["store"] == before
}

test "either copy of the header is enough, and the next writer mends the other" {
  create("store")
  save_root("one")
  before = copy Fs.files["store"]
  flip_bit(Int(each(HeaderCopy.all)), in_root_size)
  expect open("store").root == "one".bytes

  _ = open_to_write("store").begin([])
  expect Fs.files["store"] == before
}

fn put_header(which: HeaderCopy, header: Header) {
  for at, byte in header.encode() { Fs.files["store"][Int(which) * page_size + at] = byte }
}

test "the newer copy of the header counts, and the next writer mends the older" {
  create("store")
  save_root("one")
  older = open("store").header
  save_root("two")
  before = copy Fs.files["store"]
  put_header(each(HeaderCopy.all), older)
  expect open("store").root == "two".bytes

  _ = open_to_write("store").begin([])
  expect Fs.files["store"] == before
}

test "the first copy counts in a store from before there were generations, until its next commit" {
  create("store")
  save_root("one")
  put_header(:first, Header { ..open("store").header, generation: 0 })
  put_header(:second, Header {})
  older = open("store").header
  expect open("store").root == "one".bytes

  save_root("two")
  put_header(:first, older)
  expect open("store").root == "two".bytes
}

test "a generation never wraps around" {
  create("store")
  put_header(:first, Header { generation: 1 << 56 })
  expect save_root("one") fails Damage.contents

  put_header(:first, Header { generation: -(1 << 56) })
  flip_bit(Int(HeaderCopy.second), offset: 0)
  expect save_root("one") fails Damage.contents
}

test "a missing page, a bad root page and two bad copies of the header are each reported" {
  create("store")
  save_root("one")
  (root_page, past_the_end) = (layout.header_copies, layout.header_copies + 1)
  expect open_to_write("store").begin([past_the_end]) fails Damage.page(past_the_end)
  flip_bit(root_page, offset: 100)
  expect open("store") fails Damage.page(root_page)
  for which in HeaderCopy.all { flip_bit(Int(which), in_root_size) }
  expect open("store") fails Damage.header
}

test "a root that's longer than its chain, or than the file, is damage" {
  create("store")
  save_root("one")
  header = Header { ..open("store").header, root_size: each(page_size, 1 << 50) }
  for which in HeaderCopy.all { put_header(which, header) }
  expect open("store") fails Damage.contents
}

test "readers share the store, and keep writers out" {
  create("store")
  _reader = open("store")
  _ = open("store")
  expect io.lock("store", wait: 0s) fails io.Error { reason: :busy, .. }
}

test "a commit lasts even if the store's creator never synced its name" {
  file = io.create_new("store", replacing: none)
  file.add(Header {}.encode() + Header {}.encode())
  file.sync()
  save_root("one")
  Disk.restart(0)
  expect open("store").root == "one".bytes
}
