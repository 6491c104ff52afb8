// Runs several commands at once, or starts them while something else has the store.
import file_details
import server/scenarios {
  CommandResult, HostProcess, check_concurrent, main_host, run_command, start_command, write_file,
}
import sim
import system
import ./commands { Bank, printed, small_reads, store_file, with_store }
import ./pager

table Command | arguments: Str        | writes: Bool {
  search      | "search db m=A"       | false
  preview     | "preview db swap.csv" | false
  check       | "check db"            | false
  swap        | "load db swap.csv"    | true
  put_back    | "load db first.csv"   | true
  delete      | "delete db q"         | true
}

const swap_bank = Bank {
  files: [
    ("first.csv", "accession,marker,call\np,m,A\nq,m,T\nr,m,A\n"),
    ("swap.csv", "accession,marker,call\np,m,T\nq,m,A\n"),
  ],
  setup: [("load db first.csv", "saved: 3 results for 3 accessions\n")],
}

fn while_in_use(is_writing: Bool, scene: fn()) {
  main_host().run_function(() => {
    _held = if is_writing { pager.open_to_write("db") } else { pager.open("db") }
    scene()
  })
}

fn outcome_of(process: HostProcess) -> CommandResult {
  exit_code = process.wait_for_exit(1s) else panic("the command is still waiting")
  CommandResult { exit_code, stdout: process.stdout(), stderr: process.stderr() }
}

data Arrival { command: Command, is_killed: Bool }

test "commands get the store in the order that they came, and those that only read share it" (
  is_writing: Bool,
  arrivals: [Arrival; 6],
) with scenarios {
  with_store(swap_bank, () => {
    before = store_file()
    var survivors = List<(Command, HostProcess)>()
    while_in_use(is_writing, () => {
      var victims = List<HostProcess>()
      for arrival in arrivals {
        process = start_command(arrival.command.arguments)
        _ = tasks.sleep(100ms)
        if arrival.is_killed {
          victims.push(process)
        } else {
          survivors.push((arrival.command, process))
        }
      }

      for victim in victims { victim.signal(:kill) }
      _ = tasks.sleep(200ms)

      var must_wait = is_writing
      for (command, process) in survivors {
        must_wait = must_wait or command.writes
        expect (process.exit_code() is none) == must_wait
      }
    })

    outcomes = survivors.map(((_, process)) => outcome_of(process))
    write_file("db", before)
    expect outcomes == survivors.map(((command, _)) => run_command(command.arguments))
  })
}

test "a command that waits for long just says that the store is in use" with scenarios {
  with_store(swap_bank, () => {
    commands = [Command.check, :swap, :search]
    var processes = List<HostProcess>()
    while_in_use(true, () => {
      for command in commands { processes.push(start_command(command.arguments)) }
      _ = tasks.sleep(25s)
    })

    for process in processes {
      outcome = outcome_of(process)
      expect outcome.exit_code == 0
      expect outcome.stderr == "seedbits: waiting, as other commands are using the store\n"
    }
  })
}

test "a search of a read-only store waits its turn, and writes nothing" with scenarios {
  with_store(swap_bank, () => {
    var processes = List<HostProcess>()
    while_in_use(false, () => {
      processes.push(start_command("load db swap.csv"))
      _ = tasks.sleep(100ms)
      file_details.chmod("db", 0o444)
      processes.push(start_command("search db m=A"))
      _ = tasks.sleep(100ms)
    })

    expect outcome_of(processes[1]) == printed("q\nr\n")
    before = store_file()
    expect run_command("search db m=T") == printed("p\n")
    expect store_file() == before
  })
}

test "a search that's stopped at any point as it joins the line lets no later one past a load"
    with scenarios {
  with_store(swap_bank, () => {
    var processes = List<HostProcess>()
    while_in_use(false, () => {
      _ = sim.pause_at_file_operation(
        each(1..=12),
        100ms,
        () => {
          _ = start_command("search db m=A")
          _ = tasks.sleep(1s)
        },
        _ => start_command("load db swap.csv"),
      )
      processes.push(start_command("search db m=A"))
      _ = tasks.sleep(100ms)
    })

    expect outcome_of(processes[0]) == printed("q\nr\n")
  })
}

test "another program's lock on all of the store's bytes holds up no command" with scenarios {
  with_store(swap_bank, () => main_host().run_function(() => {
    file = io.open_to_write("db")
    expect Disk.lock(file.handle, 1 << 60, 1 << 61, each(system.Lock.shared, :exclusive)) is :done
    outcome = outcome_of(start_command(each(Command.all).arguments))
    expect outcome.exit_code == 0 and outcome.stderr == ""
  }))
}

table Concurrent | arguments: Str {
  load_first     | "load db first.csv"
  load_second    | "load db second.csv"
  delete         | "delete db p"
  preview        | "preview db second.csv"
  search         | "search db 'm=A or n=C'"
}

test "two commands at once act as if one ran after the other" (
  first: Concurrent,
  second: Concurrent,
) with scenarios {
  with_store(() => check_concurrent(first.arguments, second.arguments, reads: small_reads))
}

test "a preview sees all of a change that's made at the same time, or none of it" with scenarios {
  with_store(() => {
    (preview, change) = ("preview db second.csv", each("load db second.csv", "delete db p"))
    (first, second) = each((preview, change), (change, preview))
    check_concurrent(first, second, reads: small_reads)
  })
}
