// These tests run the real main on a simulated machine.
import file_details
import server/scenarios { CommandResult, main_host, run_command, write_file }
import ./commands { Bank, printed, run_ok, store_file, with_store }
import ./layout { page_size }

const header = "accession,marker,call\n"

const first_batch = header
  + "PI2,m2,G\nPI2,m1,A\n\"PI1, red\",m1,A\n\"PI1, red\",m2,G\nPI3,m1,T\nPI3,m2,G\n"
  + "PI4,m1,T\nPI4,m2,\nPI8,m2,G\nPI9,m1,C\n"

const retest = header
  + "PI3,m2,C\nPI3,m1,C\n\"PI1, red\",m1,T\n\"PI1, red\",m1,--\n\"PI1, red\",m2,NA\n"
  + "PI2,m1,G\nPI2,m1,A\nPI2,m2,T\nPI4,m2,?\nPI4,m1,T\nPI5,m3,A\nPI6,m1,--\n"

const retest_bank = Bank {
  files: [("first.csv", first_batch), ("retest.csv", retest)],
  setup: [
    ("load db first.csv", "saved: 10 results for 6 accessions\n"),
    ("delete db PI8 PI9", "saved: 2 accessions deleted\n"),
  ],
}

test "a preview says what a retest would do, and does none of it" with scenarios {
  with_store(retest_bank, () => {
    before = store_file()
    expect run_command("preview db retest.csv --missing=--") == printed("""
      would save: 12 results for 6 accessions
      new: 2 accessions, 1 marker
      calls: 1 added, 2 confirmed, 3 changed, 2 blanked, 0 kept, 2 still missing
      new variant at 1 marker: A
      new variant at 2 markers: C
      new variant at 1 marker: T
      differs at 2 of 2 markers: PI3
      differs at 1 of 2 markers: PI2

      """)
    expect store_file() == before
  })
}

test "a retest that's been loaded has nothing left to change" with scenarios {
  with_store(retest_bank, () => {
    expect run_command("load db retest.csv --missing=-- --keep-known")
      == printed("saved: 12 results for 6 accessions\n")
    expect run_command("preview db retest.csv --missing=-- --keep-known") == printed("""
      would save: 12 results for 6 accessions
      new: 0 accessions, 0 markers
      calls: 0 added, 7 confirmed, 0 changed, 0 blanked, 1 kept, 2 still missing

      """)
  })
}

test "a lab's word for missing shows up as a new variant, if it isn't declared" with scenarios {
  with_store(retest_bank, () => {
    expect run_ok("preview db retest.csv").lines()[3] == "new variant at 1 marker: --"
  })
}

test "a batch with no results still gets the first three lines" with scenarios {
  with_store(retest_bank, () => {
    expect run_command("preview db -", header) == printed("""
      would save: 0 results for 0 accessions
      new: 0 accessions, 0 markers
      calls: 0 added, 0 confirmed, 0 changed, 0 blanked, 0 kept, 0 still missing

      """)
  })
}

test "a preview names each deleted accession" with scenarios {
  with_store(retest_bank, () => {
    input = "{header}PI9,m1,A\nPI2,m1,T\nPI9,m2,G\nPI8,m1,NA\n"
    stderr = "seedbits: the batch has a result for PI9, which was deleted\n"
      + "seedbits: the batch has a result for PI8, which was deleted\n"
    expect run_command("preview db - --keep-known", input) == CommandResult { exit_code: 1, stderr }
  })
}

test "a preview refuses a batch as the load does" with scenarios {
  with_store(retest_bank, () => {
    input = each("", "PI2,m1,A\n", header + each("PI2,m1\n", "PI2,m1,A", header, "PI8,m1,\n"))
    options = each("", "--keep-known")
    refusal = run_command("preview db - {options} {each("", "--list")}", input)
    expect refusal.exit_code == 1 and refusal.stdout == ""
    expect run_command("load db - {options}", input) == refusal
  })
}

test "a store that was cut short stops a preview, even at a marker that isn't in the batch"
    with scenarios {
  with_store(retest_bank, () => {
    // The second load moves the catalog to a freed page, and the refused deletion drops the page
    // that it left. So the file ends with one of m4's.
    _ = run_ok("load db -", "{header}PI2,m4,A\nPI3,m4,C\nPI4,m4,G\n")
    _ = run_ok("load db -", header)
    expect run_command("delete db nobody").exit_code == 1
    file = store_file()
    write_file("db", file[..file.size - page_size])

    expect run_command("search db m1=T") == printed("PI3\nPI4\n")
    outcome = run_command("preview db retest.csv")
    expect outcome.exit_code == 3 and outcome == run_command("load db retest.csv")
  })
}

test "a preview works on a read-only store" with scenarios {
  with_store(retest_bank, () => {
    usual = run_ok("preview db retest.csv")
    main_host().run_function(() => file_details.chmod("db", 0o444))
    expect run_command("preview db retest.csv") == printed(usual)
    expect run_command("load db retest.csv").exit_code == 3
  })
}

const list_header = "accession,marker,call,becomes\n"

test "the list has each changed or blanked call, by accession and then marker" with scenarios {
  with_store(retest_bank, () => {
    expect run_command("preview db retest.csv --missing=-- --list") == printed(
      list_header + "PI2,m2,G,T\n\"PI1, red\",m1,A,\n\"PI1, red\",m2,G,\nPI3,m1,T,C\nPI3,m2,G,C\n"
    )
    expect run_command("preview db retest.csv --missing=-- --list --keep-known")
      == printed("{list_header}PI2,m2,G,T\n\"PI1, red\",m1,A,T\nPI3,m1,T,C\nPI3,m2,G,C\n")
    expect run_command("preview db - --list", "{header}PI2,m1,A\nPI7,m1,A\n")
      == printed(list_header)
    expect run_command("load db retest.csv --list").exit_code == 2
  })
}

test "loading the list puts those calls back, and what the batch added stays" with scenarios {
  with_store(retest_bank, () => {
    list = run_ok("preview db retest.csv --missing=-- --list")
    _ = run_ok("load db retest.csv --missing=--")
    expect run_command("load db -", list) == printed("saved: 5 results for 3 accessions\n")
    expect run_command("search db 'm1=A and m2=G'") == printed("PI2\nPI1, red\n")
    expect run_command("search db 'm1=T and m2=G'") == printed("PI3\n")
    expect run_command("search db m3=A") == printed("PI5\n")
  })
}

test "loading the list also undoes a later correction to one of its calls" with scenarios {
  with_store(retest_bank, () => {
    list = run_ok("preview db retest.csv --missing=-- --list")
    _ = run_ok("load db retest.csv --missing=--")
    _ = run_ok("load db -", "{header}PI3,m1,G\n")
    _ = run_ok("load db -", list)
    expect run_command("search db m1=T") == printed("PI3\nPI4\n")
  })
}

test "a forgotten --missing is undone by loading the batch again with it, and then the list"
    with scenarios {
  with_store(retest_bank, () => {
    list = run_ok("preview db retest.csv --list")
    _ = run_ok("load db retest.csv")

    // Neither of these removes the -- that was added for PI6.
    _ = run_ok("load db -", list)
    _ = run_ok("load db retest.csv --missing=-- --keep-known")
    expect run_command("search db m1=--") == printed("PI6\n")

    _ = run_ok("load db retest.csv --missing=--")
    _ = run_ok("load db -", list)
    expect run_command("search db m1!=A") == printed("PI3\nPI4\n")
    expect run_command("search db m1=A") == printed("PI2\nPI1, red\n")
  })
}

test "a list made with --keep-known doesn't put back what a load without it blanks" with scenarios {
  with_store(retest_bank, () => {
    list = run_ok("preview db retest.csv --keep-known --list")
    _ = run_ok("load db retest.csv --keep-known")
    _ = run_ok("load db retest.csv --missing=--")
    _ = run_ok("load db -", list)
    expect run_command("search db m2=G") == printed("PI2\nPI3\n")
  })
}

test "the list quotes just the cells with a comma or a quote, and they load again" with scenarios {
  with_store(retest_bank, () => {
    odd = each(`"a,b"`, `"a""b"`, `""""`, "\u{feff}a", "\"\u{feff},\"", "=1+1", "a b;c", "é", `\.`)
    original = "{header}{odd},{odd},{odd}\n"
    correction = "{header}{odd},{odd},Z\n"
    _ = run_ok("load db -", original)
    list = run_ok("preview db - --list", correction)
    expect list == "{list_header}{odd},{odd},{odd},Z\n"

    _ = run_ok("load db -", correction)
    expect run_command("preview db - --list", original)
      == printed("{list_header}{odd},{odd},Z,{odd}\n")
    _ = run_ok("load db -", list)
    expect run_command("preview db - --list", original) == printed(list_header)
  })
}

test "a row of the list that has all three headings is taken for a header" with scenarios {
  with_store(retest_bank, () => {
    _ = run_ok("load db -", "{header}accession,m1,marker\n")
    list = run_ok("preview db - --list", "{header}accession,m1,call\n")
    expect list == "{list_header}accession,m1,marker,call\n"
    expect run_command("load db -", list).stderr.contains("line 2: this is a second header row")
  })
}
