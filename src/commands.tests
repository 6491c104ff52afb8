// Helpers for the tests that run the real main on a simulated machine.
import server/scenarios { CommandResult, read_file_bytes, run_command }
import ./main

// What a test's machine starts with.
pub data Bank {
  files: List<(Text, Text)>,  // each file's name and text
  setup: List<(Text, Text)>,  // each command that fills the store, and what it prints
}

pub const first_batch = "accession,marker,call\np,m,A\nq,m,T\nr,m,\np,n,G\nq,n,?\nr,n,C\n"

// This corrects a call, withdraws one, and adds an accession and a marker.
const second_batch = "accession,marker,call\np,m,T\nr,n,\ns,m,A\ns,k,A\n"

pub const small_bank = Bank {
  files: [("first.csv", first_batch), ("second.csv", second_batch)],
  setup: [("load db first.csv", "saved: 6 results for 3 accessions\n")],
}

// Between them, these show what either batch or a deletion does to the small bank.
pub const small_reads: List<Text> = [
  "check db",
  "search db m=A",
  "search db m!=A",
  "search db 'n=G or n!=G'",
  "search db k=A",
]

// Runs a test's commands on a machine that has this bank's files, and its store as db.
pub fn with_store(bank: Bank = small_bank, scene: fn()) {
  files = bank.files.map(file => (file.0[..], file.1.bytes))
  scenarios.run(main.main, autostart: false, files: files, () => {
    expect run_command("init db") == printed("")
    for (arguments, stdout) in bank.setup { expect run_command(arguments) == printed(stdout) }
    scene()
  })
}

pub fn store_file(path: Str = "db") -> List<u8> {
  read_file_bytes(path) else panic("there's a store")
}

// The outcome of a command that succeeds with no warning.
pub fn printed(stdout: Text) -> CommandResult { CommandResult { stdout } }

pub fn failed(exit_code: u8, message: Str) -> CommandResult {
  CommandResult { exit_code, stderr: "seedbits: {message}\n" }
}

pub fn damaged(page: Int) -> CommandResult {
  failed(3, "the store is damaged: page {page} is missing or fails its checksum")
}

// The usual outcome, after the warning about a damaged copy of the header.
pub fn warned(usual: CommandResult) -> CommandResult {
  warning = "warning: one copy of the header is damaged, so the last change may be absent"
  CommandResult { ..usual, stderr: "seedbits: {warning}\n{usual.stderr}" }
}

// Runs a command that has to succeed with no warning, and returns what it printed.
pub fn run_ok(arguments: Str, input: Str = "") -> Text {
  outcome = run_command(arguments, input)
  expect outcome == printed(outcome.stdout)
  outcome.stdout
}
