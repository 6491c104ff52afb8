// Runs each command on a store whose pages or header copies are damaged, or out of date.
import server/scenarios { read_file_bytes, run_command, write_file }
import ./commands { damaged, failed, first_batch, printed, store_file, warned, with_store }
import ./layout { header_copies, page_size }
import ./paged { paged_bank }

const header_pages = [0, 1]

// Where each part of a header page starts, as layout.stet describes it.
table HeaderPart | offset: Int {
  signature      | 0
  root_size      | 16
  root_link      | 24
  checksum       | 36
  generation     | 40
  last_padding   | page_size - 1
}

// The small bank's pages are the header's, four variants, the names, the live bitmap and the root.
const root_page = header_copies + 6

fn flip_bit(edit file: List<u8>, page: Int, offset: Int) { file[page * page_size + offset] ^= 1 }

// The file as it would be if the disk had lost the write of this page.
fn with_lost_write(before: [u8], after: [u8], page: Int) -> List<u8> {
  (start, end) = (page * page_size, (page + 1) * page_size)
  concat([after[..start], before[start..end], after[end..]])
}

test "a file that isn't a store is left alone" with scenarios {
  with_store(() => {
    expect run_command("load first.csv second.csv") == failed(3, "the file isn't a seedbits store")
    expect read_file_bytes("first.csv") == first_batch.bytes
    expect run_command("load typo second.csv") == failed(3, "\"typo\": no such file or folder")
    expect read_file_bytes("typo") is none
  })
}

test "each command reports a flipped bit or a cut in any page of a small store" with scenarios {
  with_store(() => {
    var file = store_file()
    page = each(header_copies..=root_page)
    offset = each(0, page_size - 1)
    is_cut_short = each(false, true)
    if is_cut_short {
      file.truncate(page * page_size + offset)
    } else {
      flip_bit(edit file, page, offset)
    }

    write_file("db", file)

    report = damaged(if is_cut_short { root_page } else { page })
    expect run_command("check db") == report
    expect run_command("search db 'm!=A or n!=G'") == report
    expect run_command("preview db second.csv") == report
    expect run_command("load db second.csv") == report
  })
}

// These read every page that's in use.
fn expect_reports_of(page: Int) {
  expect run_command("check db") == damaged(page)
  expect run_command("search db 'm=A or n=G'") == damaged(page)
}

test "a flipped bit in any page of a large store is reported, and no change is saved over it"
    with scenarios {
  with_store(paged_bank, () => {
    whole = store_file()
    for page in header_copies..whole.size / page_size {
      var file = copy whole

      // The place differs from page to page.
      flip_bit(edit file, page, offset: page * 67 % page_size)
      write_file("db", file)
      expect_reports_of(page)
      expect run_command(paged.load) == damaged(page)
      expect store_file()[..whole.size] == file
    }
  })
}

test "a write that the disk loses never changes an answer" with scenarios {
  with_store(paged_bank, () => {
    // The deletion frees pages, so the load's lost writes leave old pages as well as zeros.
    expect run_command(paged.delete).exit_code == 0
    var before = store_file()
    expect run_command(paged.load).exit_code == 0
    after = store_file()
    before.grow_to(after.size, 0)

    var lost_writes = 0
    for page in 0..after.size / page_size {
      file = with_lost_write(before, after, page)
      if file == after { continue }
      lost_writes += 1
      write_file("db", file)
      if page < header_copies {
        expect paged.answers() == paged.expected_answers(is_loaded: true, is_deleted: true)
      } else {
        expect_reports_of(page)
      }
    }

    // That's two of the header, four of calls, two of names, one of live bits and two of the
    // catalog.
    expect lost_writes == 11
  })
}

test "a store with no whole header is reported, and left alone" with scenarios {
  with_store(() => {
    var file = store_file()
    for page in header_pages { flip_bit(edit file, page, HeaderPart.generation.offset) }
    write_file("db", file)
    expect run_command(each("check db", "search db m=A", "load db second.csv", "delete db p"))
      == failed(3, "the store is damaged: neither copy of its header is whole")
    expect store_file() == file
  })
}

test "a deletion stays if the disk loses its write of one copy of the header" with scenarios {
  with_store(() => {
    before = store_file()
    expect run_command("delete db q") == printed("saved: 1 accession deleted\n")
    write_file("db", with_lost_write(before, store_file(), each(header_pages)))

    expect run_command("search db m=T") == printed("")
    expect run_command("check db") == printed("ok: 2 accessions, 1 deleted, 2 markers\n")
    expect run_command("load db second.csv").exit_code == 0
    expect run_command("search db m=T") == printed("p\n")
  })
}

test "a deleted accession doesn't turn up again without a warning" with scenarios {
  with_store(() => {
    before = store_file()
    expect run_command("delete db q") == printed("saved: 1 accession deleted\n")
    var file = with_lost_write(before, store_file(), header_pages[1])
    flip_bit(edit file, header_pages[0], HeaderPart.generation.offset)
    write_file("db", file)

    expect run_command("search db m=T") == warned(printed("q\n"))
    expect run_command("check db") == warned(printed("ok: 3 accessions, 0 deleted, 2 markers\n"))

    // The curator repeats the last change.
    expect run_command("delete db q") == warned(printed("saved: 1 accession deleted\n"))
    expect run_command("search db m=T") == printed("")
  })
}

// A load or a deletion mends the header before it looks at the names, so it may then be refused.
table Use         | arguments: Str                 | exit_code: Int | mends: Bool {
  search          | "search db m=A"                | 0              | false
  mistyped_search | "search db m!=a"               | 0              | false
  refused_search  | "search db x=A"                | 1              | false
  check           | "check db"                     | 0              | false
  preview         | "preview db second.csv"        | 0              | false
  list            | "preview db second.csv --list" | 0              | false
  refused_preview | "preview db first.csv"         | 1              | false
  load            | "load db second.csv"           | 0              | true
  refused_load    | "load db first.csv"            | 1              | true
  delete          | "delete db p"                  | 0              | true
  refused_delete  | "delete db x"                  | 1              | true
}

test "each command warns once of either damaged copy of the header, until it's mended"
    with scenarios {
  with_store(() => {
    expect run_command("delete db q").exit_code == 0
    whole = store_file()
    command = each(Use.all)
    usual = run_command(command.arguments)
    expect usual.exit_code == command.exit_code and not usual.stderr.contains("header")

    page = each(header_pages)
    for part in HeaderPart.all {
      var file = copy whole
      flip_bit(edit file, page, part.offset)
      write_file("db", file)
      expect run_command(command.arguments) == warned(usual)
      expect (store_file() != file) == command.mends
      expect run_command("check db").stderr
        == if command.mends { "" } else { warned(printed("")).stderr }
    }
  })
}

test "no command warns of a copy of the header that's whole but older" with scenarios {
  with_store(() => {
    before = store_file()
    expect run_command("delete db q").exit_code == 0
    after = store_file()
    command = each(Use.all)
    usual = run_command(command.arguments)

    write_file("db", with_lost_write(before, after, each(header_pages)))
    expect run_command(command.arguments) == usual
  })
}

test "a damaged copy of the header gets its warning even if the whole copy leads to a damaged page"
    with scenarios {
  with_store(() => {
    var file = store_file()
    for page in [each(header_pages), root_page] { flip_bit(edit file, page, offset: 0) }
    write_file("db", file)
    expect run_command(each(Use.all).arguments) == warned(damaged(root_page))
  })
}

test "a copy of the header that's cut short or missing counts as damaged" with scenarios {
  with_store(() => {
    expect run_command("init new") == printed("")
    file = store_file("new")
    write_file("new", file[..each(page_size, 2 * page_size - 1)])
    expect run_command("check new") == warned(printed("ok: 0 accessions, 0 deleted, 0 markers\n"))
    expect run_command("load new first.csv")
      == warned(printed("saved: 6 results for 3 accessions\n"))
    expect run_command("search new m=A") == printed("p\n")
  })
}
