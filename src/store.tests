import bytes
import codec
import scan
import system { FakeDisk }
import ./batch_csv
import ./blob { Blob }
import ./column { Column }
import ./contents
import ./helpers { parse_batch }
import ./layout
import ./previewing { Effect }
import ./query

with Fs, Disk, FileInfo, FileControl = FakeDisk.new()

fn load_rows(rows: Str) { load("store", parse_batch("accession,marker,call\n{rows}")) }

fn found(text: Str) -> Text {
  find("store", query.parse(text)).names.replace("\n", " ").trim()
}

test "batches add up, and a correction replaces one call" {
  pager.create("store")
  load_rows("p,m,A\nq,m,T\nr,m,\nr,n,G")
  expect found("m!=A") == "q"

  load_rows("p,m,C\nq,m,\nr,m,T\nr,m,A\ns,n,G")
  expect found("m=A") == "r"
  expect found("m!=A") == "p"
  expect found("n=G") == "r s"
}

test "a deleted accession stays deleted, and a batch that names it is refused whole" {
  pager.create("store")
  load_rows("p,m,A\nq,m,T")
  expect delete("store", ["q"]) == 1
  expect load_rows("p,m,T\nq,m,T") fails roster.Refusal.deleted(["q"])
  expect found("m=A") == "p"
  expect found("m!=A") == ""
}

test "the last accession can be deleted" {
  pager.create("store")
  load_rows("p,m,A")
  expect delete("store", ["p"]) == 1
  expect found("m=A") == ""
  expect check("store") == Summary { accessions: 0, deleted: 1, markers: 1 }
}

test "a marker is known once it has any result, even a missing one" {
  pager.create("store")
  expect found("m=A") fails contents.UnknownMarker { name: "m" }
  load_rows("p,m,")
  expect found("m=A or m!=A") == ""
}

test "a correction to a bitmap of several pages writes only the pages that it changes" {
  pager.create("store")
  bits_in_page = 8 * layout.page_size
  var rows = ""
  for n in 0..bits_in_page + 2 { rows.add("{n},m,A\n") }
  load_rows(rows)
  before = contents.read_catalog(pager.open("store")).page_numbers()

  load_rows("{bits_in_page},m,T")
  after = contents.read_catalog(pager.open("store")).page_numbers()
  expect after.count(number => not before.has(number)) == 2
  expect found("m!=A") == "{bits_in_page}"
}

test "the file doesn't grow as calls are corrected again and again" {
  pager.create("store")
  for round in 0..30 { load_rows("p,m,variant{round}") }
  expect Fs.files["store"].size <= 8 * layout.page_size
}

test "a first name that starts with a byte order mark is a name like any other" {
  pager.create("store")
  load_rows("\u{feff}p,m,A\np,m,T")
  load_rows("\u{feff}p,m,C")
  expect found("m=A") == ""
  expect find("store", query.parse("m=C")).names == "\u{feff}p\n"

  expect delete("store", ["\u{feff}p"]) == 1
  expect load_rows("\u{feff}p,m,T") fails roster.Refusal.deleted(["\u{feff}p"])
  expect found("m!=A") == "p"
}

test "an invisible character or a combining accent makes another name" {
  pager.create("store")
  load_rows("Maíz,m,A")
  expect delete("store", ["Maíz"]) == 1

  alike = each("Mai\u{301}z", "Maíz\u{200b}")
  load_rows("{alike},m,A\u{200b}")
  expect found("m!=A") == alike
}

table Piece       | text: Str {
  letter          | "A"
  accented        | "é"
  missing         | "NA"
  keyword         | "not"
  punctuation     | ",\"(!=)"
  byte_order_mark | "\u{feff}"
  space           | " "
  tab             | "\t"
  no_break_space  | "\u{a0}"
  wide_space      | "\u{3000}"
}

type Spelling = List<Piece> where 1 <= it.size <= 3

fn spelled(pieces: Spelling) -> Text { pieces.map(piece => piece.text).join("") }

// A batch and a query quote a name in the same way.
fn quoted(pieces: Spelling) -> Text { "\"{spelled(pieces).replace("\"", "\"\"")}\"" }

test "a name that a batch accepts means the same in a query and in a deletion" (
  accession: Spelling,
  marker: Spelling,
  call: Spelling,
) {
  pager.create("store")
  (m, variant) = (quoted(marker), quoted(call))
  load_rows("other,{m},Z\n{quoted(accession)},{m},{variant}") catch batch_csv.BadLine(_) { return }

  carrier = found("{m}!=Z")
  if carrier.is_empty() {
    // The batch took the call for a missing one.
    expect found("{m}!={variant}") fails scan.ParseError { .. }
  } else {
    expect found("{m}={variant}") == carrier
    expect found("{m}!={variant}") == "other"
  }

  expect delete("store", [spelled(accession)]) == 1
  expect found("{m}=Z or {m}!=Z") == "other"
}

test "whole pages that don't make sense are reported as damage" {
  pager.create("store")
  var transaction = pager.open_to_write("store").begin([])
  odd_line = Blob {}.rewritten("p\nq", edit transaction)
  not_utf8 = Blob {}.rewritten([0xff, '\n'], edit transaction)
  transaction.commit(
    each(
      bytes.encode(contents.Catalog { names: odd_line }),
      bytes.encode(contents.Catalog { names: not_utf8 }),
      bytes.encode(contents.Catalog { live: odd_line }),
      copy "no catalog".bytes,
    )
  )
  expect check("store") fails pager.Damage.contents
}

// The pages of a real store, without the zeros at their ends. It had the batch p,m,A q,m,T r,m,?
// s,m,T, and then s was deleted. Curators have such files, so never make this one again.
const sample_pages: List<Text> = [
  "73656564626974732073746f72652031570000000000000008000000000000005d2b126212a1b0f102",
  "73656564626974732073746f72652031570000000000000008000000000000005d2b126212a1b0f102",
  "01",
  "0a",
  "700a710a720a730a",
  "0f",
  "000000000000000000000000835f106a975af6822f3efcfa6182766b87ab051b272b1dd708822f3efcfa6182"
    + "766b87ab041b3e8812860862416d644141822f3efcfa6182766b87ab021bd7f75c5a084154822f3efcfa6182"
    + "766b87ab031b12df1a1108",
  "07",
  "000000000000000000000000835f106a975af6822f3efcfa6182766b87ab071bf1af59de08822f3efcfa6182"
    + "766b87ab041b3e8812860862416d644141822f3efcfa6182766b87ab021bd7f75c5a084154822f3efcfa6182"
    + "766b87ab031b12df1a1108",
]

test "a store that an earlier version saved is still read, and can be added to" {
  Fs.files["store"] =
    sample_pages.flat_map(page => layout.padded(codec.from_hex(page) else panic("it's hex")))
  expect check("store") == Summary { accessions: 3, deleted: 1, markers: 1 }
  expect found("m=A") == "p"
  expect found("m!=A") == "q"

  load_rows("r,m,T\nt,m,T")
  expect found("m!=A") == "q r t"
}

// Earlier versions stored any call but a blank, ? or NA. The accessions are called 0, 1 and so on.
fn create_earlier_store(calls: [Text]) {
  pager.create("store")
  load_rows(List.filled_by(calls.size, number => "{number},m,\n").join(""))
  change("store", (edit catalog, edit _roster, edit transaction) => {
    var column = Column {}
    for number, call in calls { column.record(number, call) }
    catalog.markers["m"] = contents.write_column(column, Map(), edit transaction)
  })
}

test "an earlier version's unread alleles are unknown, without being loaded again" {
  create_earlier_store(["A/T", "A/A", "A/?", "?/?", "A/", "NA/NA", ". / T", "."])
  expect found(each("not m has T", "m!=A/T")) == "1"
  expect found("m has T") == "0 6"
  expect found("m has A or not m has A") == "0 1 2 4"
}

test "an earlier version's N/A carries no allele" {
  create_earlier_store(["N/A", "n/a", "#N/A", "A/N"])
  expect found(each("m has A", "not m has T", "m!=T", "m has N or m has a or m has #N")) == "3"
  expect find("store", query.parse("m has a")).unseen.size == 1
}

test "a preview takes a missing call that an earlier version stored for a missing one" {
  create_earlier_store(List.filled(2, Text(each("?/?", ".", "N/A"))))
  outcome = preview("store", parse_batch("accession,marker,call\n0,m,A\n1,m,"))
  expect outcome.calls[Int(Effect.added)] == 1 and outcome.calls[Int(Effect.still_missing)] == 1
  expect outcome.replacements.is_empty()
}
