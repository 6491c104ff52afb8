import server/scenarios { CommandResult, run_command, write_file }
import ./commands { failed, printed, store_file, with_store }
import ./helpers { open_quote, parse_batch }

// Returns each result as accession/marker/call, or else where and why the batch was refused.
fn read_back(text: Str, also_missing: [Text] = []) -> Text {
  batch = parse_batch(text, also_missing) catch e { return "{e.line}: {e.problem}" }
  var found = List<Text>()
  for marker, results in batch.markers {
    for row in results.rows {
      call = if row.call is some(number) { copy results.variants.list[number] } else { "-" }
      found.push("{batch.accessions.list[row.accession]}/{marker}/{call}")
    }
  }

  expect batch.result_count() == found.size
  found.join(" ")
}

const header = "accession,marker,call\n"

test "results are grouped by marker, and keep their order" {
  expect read_back("{header}p1,m,A\np2,n,T\np2,m,T\np1,m,T\n") == "p1/m/A p2/m/T p1/m/T p2/n/T"
  expect read_back(header) == ""
}

test "a spreadsheet's export is read" {
  text = "\u{feff}Call,Note, Accession ,MARKER\r\n\r\nA/T,\"a \"\"b\"\"\",\"PI 1, b\u{a0}\", m\r\n"
  expect read_back(text) == "PI 1, b/m/A/T"
}

test "a missing call is never taken for a variant" {
  expect read_back("{header}p,m,{each("", " ", "?", "NA", " NA", ".", "?/?", "NA / .")}") == "p/m/-"
  expect read_back("{header}p,m,./.\nq,m,N", also_missing: ["./."]) == "p/m/- q/m/N"
}

test "a lab's word for missing only matches a whole call" {
  expect read_back("{header}p,m,0\nq,m,A/0\nr,m,0/0", also_missing: ["0"])
    == "p/m/- q/m/A/0 r/m/0/0"
}

test "a lab's word for missing is read like any name: without its spaces, but in its case" {
  expect read_back("{header}p,m,n\nq,m,N", also_missing: [" n\u{a0}"]) == "p/m/- q/m/N"
}

test "a lab's word for missing may have a control character, though no other call may" {
  expect read_back("{header}p,m,-\t-", also_missing: ["-\t-"]) == "p/m/-"
  expect read_back("{header}p,m,-\t-") == "2: the call has a control character"
}

test "a row with several bad names is refused for its accession, or else for its marker" {
  expect read_back("call,marker,accession\nA\u{1b},,") == "2: the accession is blank"
  expect read_back("call,marker,accession\nA\u{1b},,p") == "2: the marker is blank"
}

test "a mistake in a batch is reported with its line" {
  expect read_back("") == "1: there's no header row"
  expect read_back("p,m,A") == "1: the header has no column called accession"
  expect read_back("accession,marker,call,Call") == "1: the header has two columns called call"
  expect read_back("{header}p,m,A\n\np,m") == "4: expected 3 cells, but there are 2"
  expect read_back("{header}p,m,A,T") == "2: expected 3 cells, but there are 4"
  expect read_back("{header} ,m,A") == "2: the accession is blank"
  expect read_back("{header}p,,A") == "2: the marker is blank"
  expect read_back("{header}\"p\rq\",m,A") == "2: the accession has a control character"
  expect read_back("{header}p,m,A\u{1b}") == "2: the call has a control character"
  expect read_back("{header}p,m,?\t/?") == "2: the call has a control character"
  expect read_back("{header}p,m,\"A") == "2: {open_quote}"
}

test "a line break in any cell is refused, at the line where that cell begins" {
  cut = each("\n", "\r\n", "\n\n")
  expect read_back("accession,marker,call,\"lab{cut}note\"\np,m,A,\n") == "1: {open_quote}"
  expect read_back("accession,marker,\"call{cut}\"\np,m,A\n") == "1: {open_quote}"
  expect read_back("{header}\n\"p{cut}q\",m,A\n") == "3: {open_quote}"
  expect read_back("{header}p,m,\"A{cut}\"\n") == "2: {open_quote}"
  expect read_back("accession,marker,call,note\np,m,A,\"two{cut}lines\"\n") == "2: {open_quote}"
}

test "a row with only one or two of the headings is a result" {
  expect read_back("{header}accession,marker,A\ncall,call,Call")
    == "accession/marker/A call/call/Call"
  expect read_back("{header}accessions,marker,call") == "accessions/marker/call"

  // A byte order mark is only disregarded at the start of the row.
  expect read_back("{header}marker,\u{feff}accession,call") == "marker/\u{feff}accession/call"
}

table Word  | text: Str {
  accession | "accession"
  marker    | "marker"
  call      | "call"
  other     | "calls"
}

table Space | text: Str {
  nothing   | ""
  plain     | " "
  tab       | "\t"
  no_break  | "\u{a0}"
  wide      | "\u{3000}"
}

// Each bit of `capitals` is for one letter.
data Cell { word: Word, capitals: u16, before: Space, after: Space, is_quoted: Bool }

fn Cell.name(self) -> Text {
  var name = ""
  for at, letter in @word.text.bytes {
    name.push_char(Char(if (@capitals >> at & 1) == 1 { letter.upper_ascii() } else { letter }))
  }

  name
}

fn Cell.written(self) -> Text {
  text = "{@before.text}{@name()}{@after.text}"
  if @is_quoted { "\"{text}\"" } else { text }
}

test "a later row is refused just when it has all three headings, however they're written" (
  cells: [Cell; 5],
) {
  // A blank line is counted, so the drawn row is on line 4.
  first_file = "note,accession,plate,marker,call\n\n\"one, two\",p,7,m,A\n"

  // A quote after a byte order mark isn't CSV, so that row is refused whatever it has.
  mark = if cells[0].is_quoted { "" } else { each("", "\u{feff}") }
  found = read_back("{first_file}{mark}{cells.map(cell => cell.written()).join(",")}\n")
  if [Word.accession, :marker, :call].all(word => cells.any(cell => cell.word == word)) {
    expect found == "4: this is a second header row, so two files may have been joined"
  } else {
    expect found == "p/m/A {cells[1].name()}/{cells[3].name()}/{cells[4].name()}"
  }
}

test "any two files that were joined are refused at the second's header" {
  headers = [
    header,
    "call,accession,marker\r\n",
    "\u{feff}Marker,Call,Accession,Plate\n",
    "\u{feff}\"accession\",\"marker\",\"call\"\n",
  ]
  expect read_back("{each(headers)}{each(headers)}").starts_with("2: ")
}

table Note | text: Str {
  nothing  | ""
  plain    | "retest"
  quoted   | `"a, ""b"""`
  ditto    | `"`
  opening  | `"see`
  closing  | `above"`
}

test "each line is its own result, or else the first that isn't one by itself is reported" {
  noted_header = "note,accession,marker,call,remark\n"
  ending = each("\n", "\r\n")
  first = "{each(Note.all).text},p,m,A,{each(Note.all).text}{ending}"
  last = "{each(Note.all).text},q,m,T,{each(Note.all).text}{ending}"
  lines: List<Text> = [first, ",r,m,G,{ending}", last]

  found = read_back(noted_header + lines.join(""))
  alone = lines.map(line => read_back(noted_header + line))
  if alone.find_where(outcome => outcome.starts_with("2: ")) is some(bad) {
    expect found == "{bad + 2}: {alone[bad].trim_prefix("2: ")}"
  } else {
    expect found == "p/m/A r/m/G q/m/T"
  }
}

test "two lab files that were joined are refused at the second header" with scenarios {
  with_store(() => {
    before = store_file()
    write_file(
      "joined.csv",
      "accession,marker,call\nPI1,m1,A\nPI2,m1,T\nmarker,accession,call\nm1,PI1,T\nm1,PI3,T\n",
    )
    problem = "this is a second header row, so two files may have been joined"
    expect run_command("load db joined.csv") == failed(1, "line 4: {problem}")

    input = "accession,marker,call,plate\r\nPI1,m1,A,7\r\n"
      + "\u{feff}Call,plate, MARKER ,Accession\r\nT,8,m1,PI2\r\n"
    expect run_command("load db -", input) == failed(1, "line 3: {problem}")
    expect store_file() == before
  })
}

test "ditto marks don't hide a result" with scenarios {
  with_store(() => {
    before = store_file()
    write_file("ditto.csv", "accession,marker,call,note\nP1,m1,T,retest\nP2,m1,T,\"\nP3,m1,T,\"\n")
    expect run_command("{each("load", "preview")} db ditto.csv")
      == failed(1, "line 3: {open_quote}")
    expect store_file() == before
  })
}

fn cut_off(line: Int) -> CommandResult {
  failed(1, "line {line}: there's no line break at its end, so the batch may have been cut off")
}

test "a piped batch that's cut off in its last call is refused" with scenarios {
  with_store(() => {
    before = store_file()
    input = "accession,marker,call\nPI1,m1,A/T\nPI2,m1,A"
    expect run_command("load db -", input) == cut_off(3)
    expect store_file() == before
  })
}

// Each row has a call of A/T, and a note that may be quoted.
const whole_batch =
  "\u{feff}note,accession,marker,call\r\n" + "é,p,k,A/T\n\n\"one, two\",q,k,\"A/T\"\r\n,r,k,A/T\r\n"

test "wherever a piped batch is cut, only whole results are saved" with scenarios {
  with_store(() => {
    before = store_file()
    input = whole_batch.bytes[..each(1..=whole_batch.size)]
    outcome = run_command("load db -", input)
    breaks = input.count(byte => byte == '\n')
    if not input.ends_with("\n") {
      expect outcome == cut_off(breaks + 1)
    } else {
      expect outcome.exit_code == 0
      if breaks > 1 { expect run_command("search db k!=A/T") == printed("") }
    }

    if outcome.exit_code != 0 { expect store_file() == before }
  })
}

test "an empty pipe has no header, and a bad line is reported ahead of a later cut" with scenarios {
  with_store(() => {
    expect run_command("load db -") == failed(1, "line 1: there's no header row")
    expect run_command("load db -", input: "accession,marker,call\np,m\nq,m,A")
      == failed(1, "line 2: expected 3 cells, but there are 2")
  })
}

test "a batch that's given by its name needs no last line break" with scenarios {
  with_store(() => {
    rows = "PI3,m1,T,\naccession,m1,G,call\nPI2,m1,C,marker\nPI1,m1,A/T,"
    mark = each("", "\u{feff}", "\u{feff}\u{feff}")
    write_file("sheet.csv", "{mark}accession,marker,call,note\n{rows}")
    expect run_command("load db sheet.csv") == printed("saved: 4 results for 4 accessions\n")
    expect run_command("load db -", input: "{mark}accession,marker,call\r\nPI2,m1,NA\r\n")
      == printed("saved: 1 result for 1 accession\n")
    expect run_command("search db 'm1=T or not m1=T'") == printed("PI3\naccession\nPI1\n")
  })
}
