// Reads a file of pages, and changes it atomically by shadow paging.
//
// A transaction never writes to a page that the saved state uses. It writes its pages to free ones,
// syncs them, and only then points the header at them. The header's two copies are written and
// synced one at a time, so a crash can tear at most one of them. The newest whole copy counts, so
// it also does no harm if the disk loses one of those writes. Opening a store with just one whole
// copy writes a warning to standard error.
import bitset { BitSet }
import io
import ./layout { ChainPage, Generation, Header, PageNumber, PageRef, page_size }
import ./waiting

pub type Damage = not_a_store | header | page(Int) | contents

pub Damage is Shown {
  fn text(self) -> LogLine {
    match self {
      :not_a_store => "the file isn't a seedbits store"
      :header => "the store is damaged: neither copy of its header is whole"
      :page(number) => "the store is damaged: page {number} is missing or fails its checksum"
      :contents => "the store is damaged: its pages don't make sense together"
    }
  }
}

type HeaderCopy = first | second

const header_bytes = layout.header_copies * page_size

// An open store, as of its last commit. It holds the file's lock until it's dropped.
pub type Pager {
  file: io.File,
  pub readonly page_count: Size,
  header: Header,
  spare_copy: HeaderCopy,  // The other copy has `header`. This one may be torn or older.
  is_spare_current: Bool,
  pub readonly root: List<u8> = [],
  root_pages: List<PageNumber> = [],
}

pub spec fn Pager.root_uses_page(self, number: Int) -> Bool {
  any page in @root_pages { page == number }
}

// Makes a store whose root is empty. It fails if the path is taken.
pub fn create(path: Path) {
  header = Header {}.encode()
  io.save_new(path, header + header)
}

// The damaged copy may have been the newer one, and the file can't show whether it was.
const header_warning =
  "seedbits: warning: one copy of the header is damaged, so the last change may be absent\n"

// Both copies of the header have been read and were whole, or else the warning has been written.
pub spec fn is_header_whole_or_reported() -> Bool {
  (was_copy_whole(0) and was_copy_whole(page_size))
    or any Stderr.write(line) returned :done { line == header_warning.bytes }
}

spec fn was_copy_whole(start: Int) -> Bool {
  any io.File.read_exact(_, at, _) returned got {
    at == start and got is some(page) and Header.decode(page) is not none
  }
}

// Waits for any earlier writer to finish. Reading needs no recovery, and writes nothing.
pub fn open(path: Path) -> Pager {
  file = io.open(path)
  waiting.take_turn(file, :reader)
  read_saved_state(file)
}

// Waits for all earlier readers and writers to finish.
pub fn open_to_write(path: Path) -> Pager {
  file = io.open_to_write(path, create: false)
  waiting.take_turn(file, :writer)
  io.sync_parent(path)  // Whoever created the file may have been killed before its name was safe.
  read_saved_state(file)
}

fn read_saved_state(take file: io.File) -> Pager {
  // The header is one that was read, and no whole copy is newer.
  claim if succeeds {
    any io.File.read_exact(_, at, _) returned got {
      at == (if result.spare_copy is :first { page_size } else { 0 })
        and got is some(page)
        and Header.decode(page) == result.header
    }
  }

  claim if succeeds {
    every which in [0, page_size] {
      any io.File.read_exact(_, at, size) returned got {
        at == which
          and size == page_size
          and if got is some(page) and Header.decode(page) is some(whole) {
            whole.generation <= result.header.generation
          }
      }
    }
  }

  // The spare only passes for current if it has that header too.
  claim if succeeds and result.is_spare_current {
    any io.File.read_exact(_, at, _) returned got {
      at == Int(result.spare_copy) * page_size
        and got is some(page)
        and Header.decode(page) == result.header
    }
  }

  first_page = file.read_exact(0, page_size) else []
  first = Header.decode(first_page)
  second = Header.decode(file.read_exact(page_size, page_size) else [])
  header = newest(first, second) else {
    fail if first_page.starts_with(layout.signature) { Damage.header } else { Damage.not_a_store }
  }

  if first is none or second is none { warn_of_damaged_copy() }

  spare_copy: HeaderCopy = if second == header { :first } else { :second }
  page_count = file.size() / page_size
  var pager = Pager { file, page_count, header, spare_copy, is_spare_current: first == second }
  pager.read_root()
  pager
}

// Unlike `io.print_error`, this fails if the warning is lost, since mending the copy would then
// leave no sign of it.
fn warn_of_damaged_copy() {
  if Stderr.write(header_warning) is :failed(reason) {
    fail io.Error { path: "standard error", reason }
  }
}

// Two copies of one generation can differ in a store from before there were generations, where the
// first counts since a commit writes it first. They also can after an unfinished commit, and then
// either will do.
fn newest(first: Header?, second: Header?) -> Header? {
  if first is some(a) and second is some(b) and b.generation > a.generation { return second }
  first else second
}

fn Pager.read_root(edit self) {
  // Each page that the root was read from is listed.
  claim if succeeds {
    every Pager.read(_, link) returned _ { @root_uses_page(link.number) }
  }

  if @header.root_size > @page_count * page_size { fail Damage.contents }
  var next = @header.root
  while @root.size < @header.root_size {
    link = next else fail Damage.contents
    page = @read(link)
    chain_page = ChainPage.decode(page)
    @root.extend(chain_page.bytes.first_items(@header.root_size - @root.size))
    @root_pages.push(link.number)
    next = chain_page.next
  }
}

// A file's pages, by their numbers.
pub type Pages = Map<Int, List<u8>>

// Each page that has been read or written so far is as `pages` has it. A transaction only writes to
// free pages, and to each just once, so this is true of the file that it leaves if the disk works.
pub spec fn file_has(pages: Pages) -> Bool {
  (every Pager.read(_, link) returned page { pages.get(link.number) == page })
    and (every Transaction.write(_, page) returned link { pages.get(link.number) == page })
}

pub fn Pager.read(self, link: PageRef) -> List<u8> {
  claim if succeeds {
    result.size == page_size and layout.checksum(result) == link.checksum
  }

  claim if succeeds {
    any io.File.read_exact(_, at, _) returned got {
      at == link.number * page_size and got == result
    }
  }

  page = @file.read_exact(link.number * page_size, page_size) else fail Damage.page(link.number)
  if layout.checksum(page) != link.checksum { fail Damage.page(link.number) }

  page
}

// Fails if the file ends before one of these pages.
pub fn Pager.check_has_pages(self, numbers: [PageNumber]) {
  for number in numbers {
    if number >= @page_count { fail Damage.page(number) }
  }
}

// No write has failed, and each has been followed by a sync.
spec fn is_all_synced() -> Bool {
  io.File.write_at never failed
    and io.File.sync returned _
    and after io.File.write_at returned _ { io.File.sync returned _ }
}

spec fn has_written_both_copies() -> Bool {
  io.File.write_at(_, 0, _) returned _ and io.File.write_at(_, page_size, _) returned _
}

// Makes `header` durable in both copies, beginning with the one given.
fn publish(file: io.File, header: Header, start_with: HeaderCopy) {
  page = header.encode()
  write_header_copy(file, start_with, page)
  file.sync()
  write_header_copy(file, if start_with is :first { :second } else { :first }, page)
  file.sync()
}

fn write_header_copy(file: io.File, which: HeaderCopy, page: [u8]) {
  file.write_at(Int(which) * page_size, page)
}

// Changes that nobody sees until `commit`. Dropping it abandons them.
pub type Transaction {
  pub readonly saved: Pager,
  in_use: BitSet,                                // the pages of the saved state
  next_free: PageNumber = layout.header_copies,  // Every page before this is in use or written.
}

// Recovers from any earlier crash, and starts a transaction. The pager must come from
// `open_to_write`. `reachable` is every page that the root refers to, and all others are reused.
pub fn Pager.begin(take self, reachable: [PageNumber]) -> Transaction {
  claim if succeeds {
    every number in reachable { result.in_use.has(number) }
  }

  claim if succeeds {
    every number in old @root_pages { result.in_use.has(number) }
  }

  // Recovery cuts off nothing that's in use.
  claim before io.File.resize(_, size) {
    size >= header_bytes
      and (every number in old @root_pages { number < size / page_size })
      and (every number in reachable { number < size / page_size })
  }

  @check_has_pages(@root_pages + reachable)
  var in_use = BitSet.new(), end: Size = layout.header_copies
  for done, number in @root_pages + reachable {
    invariant every listed in (@root_pages + reachable)[..done] {
      listed < end and in_use.has(listed)
    }

    in_use.add(number)
    end = max(end, number + 1)
  }

  @recover(end)
  Transaction { saved: self, in_use }
}

// Makes sure that the disk can only come back to the state that was read, since the pages of any
// other are about to be reused. Being stopped partway through does no harm.
fn Pager.recover(self, end: Size) {
  claim before io.File.write_at(_, at, data) {
    (at == 0 or at == page_size) and data.size == page_size
  }

  claim before io.File.resize(_, size) { size == end * page_size }

  // Each header that it writes leads to the state that was read, and none is newer.
  claim before io.File.write_at(_, _, data) {
    Header.decode(data) is some(header)
      and header.root == @header.root
      and header.root_size == @header.root_size
      and header.generation <= @header.generation
  }

  // Until a write to a bad spare has been synced, the next run can still tell that it's the spare.
  claim before io.File.write_at(_, _, data) {
    if not @is_spare_current and io.File.write_at never called {
      Header.decode(data) is some(header) and header.generation < @header.generation
    }
  }

  // The copy that was read is only written once the spare is the same.
  claim before io.File.write_at(_, at, data) {
    spare_at = Int(@spare_copy) * page_size
    at == spare_at
      or (data == @header.encode()
        and last io.File.write_at(_, earlier, page) returned _
        and earlier == spare_at
        and page == data)
  }

  claim before io.File.write_at(_, at, _) {
    if at < header_bytes { is_all_synced() }
  }

  claim before io.File.resize(_, _) { has_written_both_copies() and is_all_synced() }

  // A killed writer may have left one copy unsynced. It has to be safe before the other is touched.
  @file.sync()

  // A copy whose sync fails stays torn on the disk, but reads back whole. So it's first mended with
  // an older generation, which keeps it the spare until the disk is known to have it whole.
  if not @is_spare_current {
    generation = Generation.of(@header.generation - 1) else fail Damage.contents
    write_header_copy(@file, @spare_copy, Header { ..@header, generation }.encode())
    @file.sync()
  }

  // The copies are written even if they look right, because bytes whose sync failed still read back
  // from the cache. A torn or older copy goes first, so that the only good one is never at risk.
  publish(@file, @header, start_with: @spare_copy)

  // This drops the free pages at the end, including any that an unfinished transaction added.
  @file.resize(end * page_size)
}

// Writes one page's worth of bytes to a free page.
pub fn Transaction.write(edit self, page: [u8]) -> PageRef {
  require page.size == page_size

  // It overwrites no header, no page of the saved state, and none that it wrote earlier.
  claim before io.File.write_at(_, at, data) {
    at % page_size == 0
      and data.size == page_size
      and at / page_size >= old @next_free
      and not (old @in_use).has(at / page_size)
  }

  claim if succeeds { old @next_free <= result.number < @next_free }

  // The link leads to these bytes.
  claim if succeeds {
    result.checksum == layout.checksum(page) and any io.File.write_at(_, at, data) returned _ {
      at == result.number * page_size and data == page
    }
  }

  var number = @next_free
  while @in_use.has(number) { number += 1 }
  @next_free = number + 1
  @saved.file.write_at(number * page_size, page)
  PageRef { number, checksum: layout.checksum(page) }
}

// Replaces the root. If this returns, the new state is durable. If it fails or is stopped, the file
// has either the old state or the new one.
pub fn Transaction.commit(take self, root: [u8]) {
  // A header is never written while an earlier write, even the other copy, could still be lost.
  claim before io.File.write_at(_, at, _) {
    if at < header_bytes { is_all_synced() }
  }

  claim if succeeds { has_written_both_copies() and is_all_synced() }

  // The new header is newer than the one that was read.
  claim before io.File.write_at(_, at, data) {
    if at < header_bytes {
      Header.decode(data) is some(header)
        and header.generation > (old @saved.header).generation
        and header.root_size == root.size
    }
  }

  // It never overwrites the saved state.
  claim before io.File.write_at(_, at, data) {
    at % page_size == 0
      and data.size == page_size
      and (at < header_bytes or not (old @in_use).has(at / page_size))
  }

  generation = Generation.of(@saved.header.generation + 1) else fail Damage.contents

  // Each page links to the next one's checksum, so the last is written first.
  var next: PageRef? = none
  for index in reverse 0..root.size.ceil_div(layout.chain_capacity) {
    bytes = root[index * layout.chain_capacity..].first_items(layout.chain_capacity)
    next = @write(ChainPage { next, bytes }.encode())
  }

  @saved.file.sync()
  publish(@saved.file, Header { root_size: root.size, root: next, generation }, start_with: :first)
}
