// Gives commands the store in the order that they came.
//
// It's the lock on the whole file that keeps a writer alone. But that has no order, so readers who
// kept overlapping could keep a writer out for ever. So a command first takes a numbered place in
// line, and doesn't try for that lock while anyone that it can't share with has an earlier one.
//
// A place is a shared lock on one byte, far past the file's end. That writes nothing, works on a
// read-only file, and ends when the file is closed or the process is killed. It relies on the two
// kinds of lock being separate, as they are on a local disk under Linux.
import io
import system { Disk }
import tasks

pub type Role = reader | writer

// Each role has this many bytes, one for each place.
const places = 1 << 60

type Place = Int where 0 <= it < places

fn offset_of(role: Role, place: Place) -> Int { (1 + Int(role)) * places + place }

const poll_interval = 5ms
const silent_wait = 10s

// Returns with the file locked, which it stays until it's closed.
pub fn take_turn(file: io.File, role: Role) {
  claim if succeeds { io.File.lock returned _ }
  claim before io.File.lock(_, _, shared) { shared == (role is :reader) }

  place = join_line(file, role)
  started = Clock.monotonic()
  var is_reported = false
  while is_held_up(file, role, place) or not try_lock(file, role) {
    if not is_reported and Clock.monotonic() - started >= silent_wait {
      io.print_error("seedbits: waiting, as other commands are using the store")
      is_reported = true
    }

    if tasks.sleep(poll_interval) is not :woke { fail file.error(:canceled) }
  }
}

fn try_lock(file: io.File, role: Role) -> Bool {
  file.lock(wait: 0s, shared: role is :reader) catch io.Error { reason: :busy, .. } { return false }
  true
}

// Returns none if another program has locked all of the file's bytes, which hides the line. Two
// commands that come at the same moment may get the same place, and then either may go first.
fn join_line(file: io.File, role: Role) -> Place? {
  place = try end_of_line(file)
  match Disk.lock(file.handle, offset_of(role, place), 1, :shared) {
    :done => place
    :failed(:busy) => none
    :failed(reason) => fail file.error(reason)
  }
}

// Returns the place after the last that's taken. The numbers only start again when the line is
// empty, so it's found by doubling and then halving.
fn end_of_line(file: io.File) -> Place? {
  var high: Place = 0
  while is_anyone_from(file, high) { high = try Place.of(2 * high + 1) }

  var low: Place = 0
  while low < high {
    middle = (low + high) / 2
    if is_anyone_from(file, middle) { low = middle + 1 } else { high = middle }
  }

  high
}

fn is_anyone_from(file: io.File, first: Place) -> Bool {
  is_any_taken(file, :reader, first, places - first)
    or is_any_taken(file, :writer, first, places - first)
}

// Whether someone that this command can't share the store with is ahead of it.
fn is_held_up(file: io.File, role: Role, place: Place?) -> Bool {
  ahead = place else return false
  ahead > 0
    and (is_any_taken(file, :writer, 0, ahead)
      or (role is :writer and is_any_taken(file, :reader, 0, ahead)))
}

fn is_any_taken(file: io.File, role: Role, first: Place, count: Int) -> Bool {
  match Disk.is_locked(file.handle, offset_of(role, first), count) {
    :locked => true
    :unlocked => false
    :failed(reason) => fail file.error(reason)
  }
}
