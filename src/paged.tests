// A bank for the tests of crashes and damage, in whose store the names, the catalog and every
// bitmap take several pages.
import server/scenarios { CommandResult, main_host, run_command }
import ./commands { Bank, printed, with_store }
import ./contents
import ./layout { page_size }
import ./pager

const bits_in_page = 8 * page_size

// The fillers put a and b in each bitmap's first page, and y and z in its second. The marker with
// the long name takes the catalog past one page, ahead of the others' links.
fn first_batch() -> Text {
  var text = "accession,marker,call\na,{"x".repeat(page_size)},\na,m,A\nb,m,T\n"
  for filler in 0..bits_in_page { text.add("{filler},m,\n") }
  text + "y,m,A\nz,m,T\na,n,G\nb,n,C\ny,n,C\nz,n,G\n"
}

// This empties one page of each of m's bitmaps and changes the other. It changes both pages of
// n=G's, and leaves n=C's alone. The new name runs on into a new page.
const new_name = "w".repeat(page_size)
const second_csv = "accession,marker,call\na,m,T\nz,m,A\n0,n,G\n{new_name},n,G\n"

pub const load = "load db second.csv"
pub const delete = "delete db b y"

pub const paged_bank = Bank {
  files: [("first.csv", first_batch()), ("second.csv", second_csv)],
  setup: [("load db first.csv", "saved: 32,777 results for 32,772 accessions\n")],
}

// Between them, these show each page that the load and the deletion change.
pub const reads: List<Text> = [
  "check db",
  "search db m=A",
  "search db m=T",
  "search db 'n=G or n=C'",
]

pub fn answers() -> List<CommandResult> { reads.map(command => run_command(command)) }

pub fn expected_answers(is_loaded: Bool, is_deleted: Bool) -> List<CommandResult> {
  (b, y, deleted) = if is_deleted { ("", "", 2) } else { ("b\n", "y\n", 0) }
  accessions = bits_in_page + (if is_loaded { 5 } else { 4 }) - deleted
  summary = "ok: {accessions.with_commas()} accessions, {deleted} deleted, 3 markers\n"
  outputs: List<Text> = if is_loaded {
    [summary, "{y}z\n", "a\n{b}", "a\n{b}0\n{y}z\n{new_name}\n"]
  } else {
    [summary, "a\n{y}", "{b}z\n", "a\n{b}{y}z\n"]
  }

  outputs.map(stdout => printed(stdout))
}

test "the paged store has several pages of everything, and gives the expected answers"
    with scenarios {
  with_store(paged_bank, () => {
    expect answers() == expected_answers(is_loaded: false, is_deleted: false)
    main_host().run_function(() => {
      saved = pager.open("db")
      catalog = contents.read_catalog(saved)
      expect saved.root.size > page_size and catalog.names.page_numbers().size > 1
      for blob in [catalog.live] + catalog.markers["m"].values() + catalog.markers["n"].values() {
        expect blob.page_numbers().size == 2
      }
    })

    expect run_command(load).exit_code == 0 and run_command(delete).exit_code == 0
    expect answers() == expected_answers(is_loaded: true, is_deleted: true)
  })
}
