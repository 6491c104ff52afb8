// Crashes the whole command, on a store in which the names, the catalog and every
// bitmap take several pages.
import server/scenarios { CommandResult, check_all_or_nothing, main_host, run_command }
import ./commands { Bank, printed, store_file, warned, with_store }
import ./contents
import ./layout { Header, page_size }
import ./pager

const bits_in_page = 8 * page_size

// The fillers put a and b in each bitmap's first page, and y and z in its second. The marker with
// the long name takes the catalog past one page, ahead of the others' links.
fn first_batch() -> Text {
  var text = "accession,marker,call\na,{"x".repeat(page_size)},\na,m,A\nb,m,T\n"
  for filler in 0..bits_in_page { text.add("{filler},m,\n") }
  text + "y,m,A\nz,m,T\na,n,G\nb,n,C\ny,n,C\nz,n,G\n"
}

// This empties one page of each of m's bitmaps and changes the other. It changes both pages of
// n=G's, and leaves n=C's alone. The new name runs on into a new page.
const new_name = "w".repeat(page_size)
const second_csv = "accession,marker,call\na,m,T\nz,m,A\n0,n,G\n{new_name},n,G\n"

pub const load = "load db second.csv"
pub const delete = "delete db b y"

pub const paged_bank = Bank {
  files: [("first.csv", first_batch()), ("second.csv", second_csv)],
  setup: [("load db first.csv", "saved: 32,777 results for 32,772 accessions\n")],
}

// Between them, these show each page that the load and the deletion change.
const reads: List<Text> = ["check db", "search db m=A", "search db m=T", "search db 'n=G or n=C'"]

pub fn answers() -> List<CommandResult> { reads.map(command => run_command(command)) }

pub fn expected_answers(is_loaded: Bool, is_deleted: Bool) -> List<CommandResult> {
  (b, y, deleted) = if is_deleted { ("", "", 2) } else { ("b\n", "y\n", 0) }
  accessions = bits_in_page + (if is_loaded { 5 } else { 4 }) - deleted
  summary = "ok: {accessions.with_commas()} accessions, {deleted} deleted, 3 markers\n"
  outputs: List<Text> = if is_loaded {
    [summary, "{y}z\n", "a\n{b}", "a\n{b}0\n{y}z\n{new_name}\n"]
  } else {
    [summary, "a\n{y}", "{b}z\n", "a\n{b}{y}z\n"]
  }

  outputs.map(stdout => printed(stdout))
}

test "the paged store has several pages of everything, and gives the expected answers"
    with scenarios {
  with_store(paged_bank, () => {
    expect answers() == expected_answers(is_loaded: false, is_deleted: false)
    main_host().run_function(() => {
      saved = pager.open("db")
      catalog = contents.read_catalog(saved)
      expect saved.root.size > page_size and catalog.names.page_numbers().size > 1
      for blob in [catalog.live] + catalog.markers["m"].values() + catalog.markers["n"].values() {
        expect blob.page_numbers().size == 2
      }
    })

    expect run_command(load).exit_code == 0 and run_command(delete).exit_code == 0
    expect answers() == expected_answers(is_loaded: true, is_deleted: true)
  })
}

test "whatever fails, a change to several pages of a bitmap is whole or absent" with scenarios {
  set_time_limit(120s)
  with_store(paged_bank, () => check_all_or_nothing(each(load, delete), reads: reads))
}

// After a kill or a disk error the machine stays up, so the next run reads what was never synced.
type Fault = kill | disk_error | power_cut(seed: u16)

// Runs a command with a fault after this many of its changes to the disk. Returns true if it was
// reported as saved.
fn run_with_fault(command: Str, fault: Fault, position: Int) -> Bool {
  main_host().edit_disk((edit disk) => {
    disk.garbles_torn_writes = true
    match fault {
      :kill => disk.snapshot_at = position
      :disk_error => disk.failing_changes = [position]
      :power_cut(_) => disk.power_loss_after = position
    }
  })

  outcome = run_command(command)
  is_reported = outcome.stdout.starts_with("saved")
  expect outcome.exit_code == if is_reported { 0 } else { 3 }

  main_host().edit_disk((edit disk) => {
    disk.failing_changes = []
    if fault is :power_cut(seed) { disk.restart(seed) }

    // The command ran on after its snapshot, which is the disk as a kill would have left it.
    was_killed = fault is :kill and disk.has_snapshot()
    if fault is :kill { disk = disk.at_snapshot() }
    is_reported and not was_killed
  })
}

fn expect_whole_or_absent(must_be_loaded: Bool, must_be_deleted: Bool) {
  file = store_file()
  is_torn = [0, page_size].any(start => Header.decode(file[start..start + page_size]) is none)
  found = answers()
  expect [true, must_be_loaded].any(is_loaded => [true, must_be_deleted].any(is_deleted => {
    usual = expected_answers(is_loaded, is_deleted)
    found == if is_torn { usual.map(answer => warned(answer)) } else { usual }
  }))
}

// The load makes fewer changes to the disk than this, so its last position is a run with no fault.
const load_positions = 24

// Recovery makes fewer, so these go on into the writes that reuse the pages which it freed.
const recovery_positions = 12

// Stops the load, and then stops the deletion that recovers from that.
fn check_two_faults(first: Fault, first_position: Int, second: Fault, second_position: Int) {
  is_loaded = run_with_fault(load, first, first_position)
  expect is_loaded or first_position < load_positions - 1
  is_deleted = run_with_fault(delete, second, second_position)
  expect_whole_or_absent(is_loaded, is_deleted)

  main_host().edit_disk((edit disk) => disk.restart(0))
  expect_whole_or_absent(is_loaded, is_deleted)

  expect run_command(load).exit_code == 0 and run_command(delete).exit_code == 0
  main_host().edit_disk((edit disk) => disk.restart(0))
  expect_whole_or_absent(must_be_loaded: true, must_be_deleted: true)
}

test "a batch is whole or absent after a second fault during recovery" with scenarios {
  set_time_limit(120s)
  with_store(paged_bank, () => {
    position = each(0..load_positions)
    first = each(Fault.kill, Fault.disk_error, Fault.power_cut(u16(position)))
    start = main_host().edit_disk((edit disk) => disk.at_snapshot())
    for second_position in 0..recovery_positions {
      for second in [Fault.kill, :disk_error, :power_cut(u16(position + second_position))] {
        main_host().edit_disk((edit disk) => { disk = start.at_snapshot() })
        check_two_faults(first, position, second, second_position)
      }
    }
  })
}

type Position = Int where 0 <= it < load_positions

test "a batch is whole or absent wherever two faults fall, and however the writes tear" (
  first: (Fault, Position),
  second: (Fault, Position),
) with scenarios {
  set_time_limit(120s)
  with_store(paged_bank, () => check_two_faults(first.0, first.1, second.0, second.1))
}
