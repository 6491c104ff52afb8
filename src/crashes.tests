// Gives the whole command kills, power cuts and disk errors. pager_crashes.tests gives longer runs
// of them to the pager alone.
import server/scenarios { check_all_or_nothing, main_host, run_command }
import ./commands { small_reads, store_file, warned, with_store }
import ./layout { Header, page_size }
import ./paged { paged_bank }

test "whatever fails, a batch is whole or absent, and a saved one stays" with scenarios {
  with_store(() => check_all_or_nothing("load db second.csv", reads: small_reads))
}

test "whatever fails, a batch that reuses freed pages is whole or absent" with scenarios {
  with_store(() => {
    expect run_command("load db second.csv").exit_code == 0
    check_all_or_nothing("load db first.csv", reads: small_reads)
  })
}

test "whatever fails, a deletion is whole or absent, and a saved one stays" with scenarios {
  with_store(() => check_all_or_nothing("delete db p q", reads: small_reads))
}

test "whatever fails, a new store is whole or absent" with scenarios {
  with_store(() => check_all_or_nothing("init new", reads: ["check new"]))
}

test "whatever fails, a change to several pages of a bitmap is whole or absent" with scenarios {
  set_time_limit(120s)
  with_store(
    paged_bank,
    () => check_all_or_nothing(each(paged.load, paged.delete), reads: paged.reads),
  )
}

// After a kill or a disk error the machine stays up, so the next run reads what was never synced.
type Fault = kill | disk_error | power_cut(seed: u16)

// Runs a command with a fault after this many of its changes to the disk. Returns true if it was
// reported as saved.
fn run_with_fault(command: Str, fault: Fault, position: Int) -> Bool {
  main_host().edit_disk((edit disk) => {
    disk.garbles_torn_writes = true
    match fault {
      :kill => disk.snapshot_at = position
      :disk_error => disk.failing_changes = [position]
      :power_cut(_) => disk.power_loss_after = position
    }
  })

  outcome = run_command(command)
  is_reported = outcome.stdout.starts_with("saved")
  expect outcome.exit_code == if is_reported { 0 } else { 3 }

  main_host().edit_disk((edit disk) => {
    disk.failing_changes = []
    if fault is :power_cut(seed) { disk.restart(seed) }

    // The command ran on after its snapshot, which is the disk as a kill would have left it.
    was_killed = fault is :kill and disk.has_snapshot()
    if fault is :kill { disk = disk.at_snapshot() }
    is_reported and not was_killed
  })
}

fn expect_whole_or_absent(must_be_loaded: Bool, must_be_deleted: Bool) {
  file = store_file()
  is_torn = [0, page_size].any(start => Header.decode(file[start..start + page_size]) is none)
  found = paged.answers()
  expect [true, must_be_loaded].any(is_loaded => [true, must_be_deleted].any(is_deleted => {
    usual = paged.expected_answers(is_loaded, is_deleted)
    found == if is_torn { usual.map(answer => warned(answer)) } else { usual }
  }))
}

// The load makes fewer changes to the disk than this, so its last position is a run with no fault.
const load_positions = 24

// Recovery makes fewer, so these go on into the writes that reuse the pages which it freed.
const recovery_positions = 12

// Stops the load, and then stops the deletion that recovers from that.
fn check_two_faults(first: Fault, first_position: Int, second: Fault, second_position: Int) {
  is_loaded = run_with_fault(paged.load, first, first_position)
  expect is_loaded or first_position < load_positions - 1
  is_deleted = run_with_fault(paged.delete, second, second_position)
  expect_whole_or_absent(is_loaded, is_deleted)

  main_host().edit_disk((edit disk) => disk.restart(0))
  expect_whole_or_absent(is_loaded, is_deleted)

  expect run_command(paged.load).exit_code == 0 and run_command(paged.delete).exit_code == 0
  main_host().edit_disk((edit disk) => disk.restart(0))
  expect_whole_or_absent(must_be_loaded: true, must_be_deleted: true)
}

test "a batch is whole or absent after a second fault during recovery" with scenarios {
  set_time_limit(120s)
  with_store(paged_bank, () => {
    position = each(0..load_positions)
    first = each(Fault.kill, Fault.disk_error, Fault.power_cut(u16(position)))
    start = main_host().edit_disk((edit disk) => disk.at_snapshot())
    for second_position in 0..recovery_positions {
      for second in [Fault.kill, :disk_error, :power_cut(u16(position + second_position))] {
        main_host().edit_disk((edit disk) => { disk = start.at_snapshot() })
        check_two_faults(first, position, second, second_position)
      }
    }
  })
}

type Position = Int where 0 <= it < load_positions

test "a batch is whole or absent wherever two faults fall, and however the writes tear" (
  first: (Fault, Position),
  second: (Fault, Position),
) with scenarios {
  set_time_limit(120s)
  with_store(paged_bank, () => check_two_faults(first.0, first.1, second.0, second.1))
}
