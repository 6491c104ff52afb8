// Stops the pager at each of its disk operations, and then again while the next run recovers. The
// disk is a harsh one, where a torn write may leave garbage.
import io
import system { FakeDisk }
import ./layout { Header, PageRef, page_size }
import ./pager

fn harsh_disk() -> FakeDisk {
  var disk = FakeDisk.new()
  disk.garbles_torn_writes = true
  disk
}

with Fs, Disk, FileInfo, FileControl = harsh_disk()

// A power cut can tear a copy of the header, and the store then only opens if it can warn of that.
type WorkingStderr {}

WorkingStderr is Stderr {
  fn write(self, _bytes: [u8]) -> Stderr.write { :done }
}

with Stderr = WorkingStderr {}

// A version is one page that's full of its number, and a root that links to that page.
fn link_in(root: [u8]) -> PageRef? {
  if root.is_empty() { none } else { layout.ChainPage.decode(root).next }
}

fn save(version: u8) {
  saved = pager.open_to_write("store")
  reachable: List<layout.PageNumber> = if link_in(saved.root) is some(link) {
    [link.number]
  } else {
    []
  }

  var transaction = saved.begin(reachable)
  link = transaction.write(List.filled(page_size, version))
  transaction.commit(layout.ChainPage { next: link, bytes: [] }.encode())
}

// Returns 0 if no version has been saved.
fn saved_version() -> u8 {
  saved = pager.open("store")
  link = link_in(saved.root) else return 0
  page = saved.read(link)
  expect page.all(byte => byte == page[0])
  page[0]
}

// After a disk error the machine stays up, so the next run reads what was never synced.
type Fault = power_cut(seed: Int) | disk_error

// `save` makes fewer changes to the disk than this, so the last position is a run with no fault.
const positions = 19

// Tries to save a version, and returns true if that was reported as done.
fn save_with_fault(version: u8, fault: Fault, position: Int) -> Bool {
  match fault {
    :power_cut(_) => Disk.power_loss_after = position
    :disk_error => Fs.failing_changes = [position]
  }

  var is_saved = true
  save(version) catch io.Error(_) { is_saved = false }
  expect is_saved or position < positions - 1
  Fs.failing_changes = []
  if fault is :power_cut(seed) { Disk.restart(seed) }
  is_saved
}

type Start = empty | saved_once | from_before_generations

// Makes the store, and returns its version.
fn create_store(start: Start) -> u8 {
  pager.create("store")
  if start is :empty { return 0 }
  save(1)
  if start is :from_before_generations {
    header = Header.decode(Fs.files["store"][..page_size]) else panic("it was just saved")
    page = Header { ..header, generation: 0 }.encode()
    file = io.open_to_write("store")
    file.write_at(0, page + page)
    file.sync()
  }

  1
}

// Runs one save for each fault, and then cuts the power.
fn check_saves(start: Start, faults: [(Fault, Int)], last_seed: Int) {
  var reported = create_store(start)
  var tried = reported
  for (fault, position) in faults {
    tried += 1
    if save_with_fault(tried, fault, position) { reported = tried }
    expect reported <= saved_version() <= tried
  }

  Disk.restart(last_seed)
  expect reported <= saved_version() <= tried

  save(99)
  Disk.restart(0)
  expect saved_version() == 99
}

test "a commit is whole or absent after two faults, and is kept once it's reported" {
  set_time_limit(120s)
  faults: List<Fault> = [:disk_error, :power_cut(0), :power_cut(1), :power_cut(2), :power_cut(3)]
  check_saves(
    each(Start.all),
    [(each(faults), each(0..positions)), (each(faults), each(0..positions))],
    last_seed: 0,
  )
}

test "a commit is whole or absent if a torn header's mending fails to sync, and the power fails" {
  set_time_limit(120s)
  tear = Fault.power_cut(each(1..4))
  check_saves(
    each(Start.all),
    [(tear, each(0..positions)), (:disk_error, each(0..10)), (tear, each(0..10))],
    last_seed: 0,
  )
}

test "a new store still opens after a power cut, a disk error and another power cut" {
  pager.create("store")
  _ = save_with_fault(1, :power_cut(each(1..4)), each(0..10))
  _ = save_with_fault(2, :disk_error, each(0..5))
  _ = save_with_fault(3, :power_cut(each(1..4)), each(0..5))
  _ = pager.open("store")
}

type Position = Int where 0 <= it < positions

test "a commit is whole or absent after a run of power cuts, however they tear" (
  start: Start,
  cuts: [(u16, Position); 6],
  seed: u16,
) {
  check_saves(start, cuts.map(((tear, position)) => (Fault.power_cut(tear), Int(position))), seed)
}

test "a commit is whole or absent after a run of power cuts and disk errors" (
  start: Start,
  faults: [(u16?, Position); 6],
  seed: u16,
) {
  check_saves(
    start,
    faults.map(
      ((tear, position)) => (
        if tear is some(how) { Fault.power_cut(how) } else { Fault.disk_error },
        Int(position),
      )
    ),
    seed,
  )
}

test "a commit is whole or absent if the power fails while the run after a kill recovers" {
  set_time_limit(120s)
  pager.create("store")
  save(1)
  Disk.snapshot_at = each(0..positions)
  save(2)
  with Fs, Disk, FileInfo, FileControl = Disk.at_snapshot() {
    is_saved = save_with_fault(3, :power_cut(each(0..40)), each(0..positions))
    expect if is_saved { saved_version() == 3 } else { 1 <= saved_version() <= 3 }
  }
}

test "a commit that's in just one copy of the header survives a fault while the other is mended" {
  set_time_limit(120s)
  pager.create("store")
  save(1)
  before = copy Fs.files["store"]
  save(2)

  // The disk lost this write, though it said that it was synced.
  start = each(0, page_size)
  file = io.open_to_write("store")
  file.write_at(start, before[start..start + page_size])
  file.sync()

  fault = if each(true, false) { Fault.disk_error } else { Fault.power_cut(each(0..10)) }
  is_saved = save_with_fault(3, fault, each(0..positions))
  expect if is_saved { saved_version() == 3 } else { 2 <= saved_version() <= 3 }
}
