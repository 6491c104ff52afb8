// Reads a batch from CSV that has the columns accession, marker and call.
import csv
import io
import streams
import system
import unicode
import ./batch { Batch }
import ./names { BadName }

const byte_order_mark = "\u{feff}"

pub data BadLine { line: Int, problem: Text }

// Reads standard input if there's no path.
pub fn read(path: Path?, also_missing: [Text], keep_known: Bool) -> Batch {
  var input = io.reader_or_stdin(path), lines = streams.LineReader.new(system.no_limit)

  // A pipe looks finished even if its sender died. But some spreadsheets write no last line break,
  // so an ordinary file that's given by its name needs none. No other kind of file has a size.
  needs_last_break = path is none or input.size() is none
  var reader = Reader(also_missing, keep_known)
  while lines.next(() => input.next()) catch streams.LineTooLong(_) { panic("there's no limit") } {
    if needs_last_break and not lines.line_with_ending().ends_with("\n") {
      problem = "there's no line break at its end, so the batch may have been cut off"
      fail BadLine { line: lines.number, problem }
    }

    // The CSV library drops one byte order mark. Dropping one here too lets a file begin with two,
    // as it does if a tool added a mark to a file that had one.
    line = lines.line()
    reader.add_line(
      if lines.number == 1 { line.strip_prefix(byte_order_mark) else line } else { line }
    )
  }

  reader.finish()
}

// The positions of the columns that matter. Any others are ignored.
data Heading { size: Size, accession: Size, marker: Size, call: Size }

pub unique type Reader { rows: csv.LineReader, heading: Heading? = none, batch: Batch }

pub fn Reader.new(also_missing: [Text] = [], keep_known: Bool = false) -> Reader {
  var rows = csv.line_reader(',')
  rows.max_row_bytes = system.no_limit
  Reader { rows, batch: Batch(also_missing, keep_known) }
}

pub fn Reader.add_line(edit self, line: [u8]) {
  @handle(@rows.add_line(line))

  // A row ends with its line, since a cell of two lines can't be told from two rows' ditto marks.
  if @rows.is_mid_row() { @handle(@rows.end()) }
}

pub fn Reader.finish(take self) -> Batch {
  if @heading is none { fail BadLine { line: 1, problem: "there's no header row" } }

  @batch
}

fn Reader.handle(edit self, outcome: csv.LineResult) {
  match outcome {
    :need_input => {}
    :invalid(:unclosed_quote) => {
      problem = "a quote isn't closed on its line, and a cell can't have a line break"
      fail BadLine { line: @rows.error_line(), problem }
    }
    :invalid(kind) => fail BadLine { line: @rows.error_line(), problem: "{kind.message()}" }
    :row => if @heading is some(heading) {
      @add_row(heading)
    } else {
      @heading = read_heading(@rows.row, @rows.line)
    }
  }
}

fn Reader.add_row(edit self, heading: Heading) {
  (cells, line) = (@rows.row[..], @rows.line)
  if is_header(cells) {
    fail BadLine { line, problem: "this is a second header row, so two files may have been joined" }
  }

  if cells.size != heading.size {
    fail BadLine { line, problem: "expected {heading.size} cells, but there are {cells.size}" }
  }

  @batch.add(
    cells[heading.accession],
    cells[heading.marker],
    cells[heading.call],
  ) catch BadName(bad) {
    fail BadLine { line, problem: bad.problem }
  }
}

fn read_heading(cells: [Text], line: Int) -> Heading {
  Heading {
    size: cells.size,
    accession: find_column(cells, "accession", line),
    marker: find_column(cells, "marker", line),
    call: find_column(cells, "call", line),
  }
}

fn is_title(cell: Str, name: Str) -> Bool { unicode.trim(cell).equals_no_case_ascii(name) }

fn find_column(cells: [Text], name: Str, line: Int) -> Size {
  at = cells.find_where(cell => is_title(cell, name))
    else fail BadLine { line, problem: "the header has no column called {name}" }
  if cells[at + 1..].any(cell => is_title(cell, name)) {
    fail BadLine { line, problem: "the header has two columns called {name}" }
  }

  at
}

// A file that was joined on to another brings its header, and perhaps its byte order mark.
fn is_header(cells: [Text]) -> Bool {
  // Most calls are shorter than any heading, so this quickly settles nearly every row.
  if cells.count(cell => cell.size >= "call".size) < 3 { return false }

  first = cells[0].trim_prefix(byte_order_mark)
  ["accession", "marker", "call"].all(
    name => is_title(first, name) or cells[1..].any(cell => is_title(cell, name))
  )
}
