// The seedbits command, which drives the store.
import cli
import io
import scan
import system
import ./batch { Batch }
import ./batch_csv
import ./contents
import ./layout { PageNumber, page_size }
import ./pager
import ./previewing { Preview }
import ./query
import ./report { accessions_text, markers_text }
import ./roster
import ./store

// Keeps a seed bank's genetic marker calls, and searches them.
type Command =
  // make an empty store
  | init(store: cli.File)
  // save a CSV of accession,marker,call
  | load(store: cli.File, batch: cli.FileOrDash, LoadOptions)
  // say what a load would do
  | preview(store: cli.File, batch: cli.FileOrDash, LoadOptions, PreviewOptions)
  // delete accessions for good
  | delete(store: cli.File, accessions: Accessions)
  // list matches, as for 'm1=A and not m2=T'
  | search(store: cli.File, query: Text)
  // look for damage, and say what the store holds
  | check(store: cli.File)

data LoadOptions {
  missing: List<Text>,  // a call that means missing, besides the usual ones, like ? and NA
  keep_known: Bool,     // don't let a missing or half-read result replace a call
}

data PreviewOptions {
  list: Bool,  // print just the calls that would be changed or blanked, as CSV
}

type Accessions = List<Text> where it.size > 0

Command is cli.Cli
LoadOptions is cli.Cli { missing as "--missing CALL" }

// The request was wrong, and nothing changed.
const refused: u8 = 1

// A file couldn't be read or written, or is damaged. A change that ends this way is whole or
// absent.
const file_trouble: u8 = 3

fn read_batch(file: cli.FileOrDash, options: LoadOptions) -> Batch {
  batch_csv.read(file.path(), options.missing, options.keep_known)
}

// Input is read before the store is locked, and output is written after, so one seedbits can be
// piped into another.
fn run(command: Command) {
  // Nothing is reported as saved until its commit has finished.
  claim before report_saved(_) { pager.Transaction.commit returned _ }

  // A batch is one commit, so it can't be saved in part.
  claim pager.Transaction.commit.calls.size <= 1

  // A preview changes no file, and doesn't open one to write.
  claim if command is :preview(_, _, _, _) {
    pager.create never called
      and io.open_to_write never called
      and io.File.write_at never called
      and io.File.resize never called
  }

  // No commit gets around the claim that it has the accessions' names and deletions.
  claim never uses pager.Transaction.commit except [contents.commit]

  // Only whole pages are written, and none of the saved state's but the header is overwritten.
  claim before io.File.write_at(_, at, data) {
    at % page_size == 0
      and data.size == page_size
      and (at / page_size < layout.header_copies or store.is_unused(at / page_size))
  }

  // Nor is any cut off.
  claim before io.File.resize(_, size) {
    size >= layout.header_copies * page_size
      and every number: PageNumber { number < size / page_size or store.is_unused(number) }
  }

  // A writer has the store to itself from before it reads the header.
  claim before io.File.read_exact(_, _, _) { io.File.lock returned _ }
  claim before io.File.write_at(_, _, _) {
    io.File.lock returned _ and io.File.lock(shared: true) never called
  }

  // A store with a damaged copy of its header isn't read further, changed or reported on until the
  // curator has been warned.
  claim before pager.Pager.read(_, _) { pager.is_header_whole_or_reported() }
  claim before io.File.write_at(_, _, _) { pager.is_header_whole_or_reported() }
  claim before io.File.resize(_, _) { pager.is_header_whole_or_reported() }
  claim before print(_) { pager.is_header_whole_or_reported() }
  claim before print_list(_) { pager.is_header_whole_or_reported() }
  claim never uses Stdout except [print, print_list]

  // There's no other way to change a file, or to get around the pager's order of writes and syncs.
  claim never uses io.File.resize except [pager.create, pager.Pager.begin]
  claim never uses io.File.write_at except [
    pager.create,
    pager.Pager.begin,
    pager.Transaction.write,
    pager.Transaction.commit,
  ]
  claim never uses files except [
    files.read,
    pager.create,
    io.open_to_write,
    io.File.lock,
    system.Disk.lock,
    io.File.write_at,
    io.File.resize,
    io.File.sync,
    io.sync_parent,
  ]

  match command {
    :init(file) => pager.create(file.path())
    :load(file, input, options) => {
      results = read_batch(input, options)
      store.load(file.path(), results)
      report_saved(report.batch_size(results))
    }
    :preview(file, input, options, PreviewOptions { list }) => {
      results = read_batch(input, options)
      preview = store.preview(file.path(), results)
      if list { print_list(preview) } else { print(report.summary(results, preview)) }
    }
    :delete(file, names) => {
      count = store.delete(file.path(), names)
      report_saved("{accessions_text(count)} deleted")
    }
    :search(file, text) => {
      found = store.find(file.path(), query.parse(text))

      // Every whole call differs from a mistyped variant, so `!=` would quietly find too much.
      for unseen in found.unseen {
        query.Comparison { marker, relation, name } = unseen
        io.print_error("seedbits: warning: no call at {marker} {relation.verb} {name}")
      }

      print(found.names)
    }
    :check(file) => {
      summary = store.check(file.path())
      markers = markers_text(summary.markers)
      print("ok: {accessions_text(summary.accessions)}, {summary.deleted} deleted, {markers}\n")
    }
  }
}

// Unlike `Console.print`, this fails if the output is lost.
fn print(text: Str) { io.with_stdout(add => add(text)) }

// The list can be larger than its batch, so it's never held as one text.
fn print_list(preview: Preview) { io.with_stdout(add => report.write_list(preview, add)) }

// The change is durable, but the line that says so couldn't be printed.
data Unreported { cause: io.Error }

fn report_saved(summary: Str) {
  print("saved: {summary}\n") catch cause { fail Unreported { cause } }
}

// Prints the message on standard error, with any control characters escaped, and returns the code.
fn report_error(exit_code: u8, message: Str) -> u8 {
  io.report(exit_code, "seedbits: {system.unquoted_line(message)}")
}

fn main() -> u8 {
  command = cli.read<Command>("seedbits", prints_help: false) catch e {
    exit_code = cli.report(e)
    if Stdout.flush() is :done { return exit_code }
    return report_error(file_trouble, "the help couldn't be printed")
  }

  run(command) catch failure {
    return match failure {
      batch_csv.BadLine(bad) => report_error(refused, "line {bad.line}: {bad.problem}")
      scan.ParseError(bad) => report_error(refused, "query, column {bad.column}: {bad.message}")
      roster.Refusal(:deleted(names)) => {
        for name in names {
          _ = report_error(refused, "the batch has a result for {name}, which was deleted")
        }

        refused
      }
      roster.Refusal(:unknown(name)) => report_error(refused, "there's no accession called {name}")
      contents.UnknownMarker(marker) =>
        report_error(refused, "there's no marker called {marker.name}")
      pager.Damage(damage) => report_error(file_trouble, "{damage}")
      Unreported(e) => report_error(file_trouble, "the change was saved, but: {e.cause}")
      io.Error(e) => report_error(file_trouble, "{e}")
    }
  }

  0
}
