import server/scenarios { run_command, write_file }
import ./commands { failed, printed, with_store }

test "an allele that's blank, ?, NA or . is unread, whatever spaces are around it" {
  unread = each("", " ", "?", "NA", ".", " ?", "\u{a0}NA\u{2003}")
  expect reading_of(each("{unread}", "{unread}/{unread}", "?/{unread}/.")) is :missing
  expect reading_of(each("A/{unread}", "{unread}/A", "A/{unread}/T")) is :half_read
}

test "an allele that isn't blank, ?, NA or . was read" {
  allele = each("A", "N", "na", "NAN", "??", "..", "-", "0", "1.5", "A?", "A|?")
  expect reading_of(each("{allele}", "T/{allele}")) is :whole
}

test "exactly N/A, n/a and #N/A are missing calls, and not lists of alleles" {
  expect reading_of(each("N/A", "n/a", "#N/A")) is :missing
  expect reading_of(each("A/N", "N/a", "#n/a", "N / A", "N/A/T", "#N")) is :whole
}

test "only a slash separates alleles, which match whole and in the same case" {
  for call in ["A", "A/T", "T / A", "G/G/T/A", "T/\u{a0}A\u{2003}/G", "A/", "//A", "?/A"] {
    expect has_allele(call, "A")
  }

  for call in ["AT", "a/G", "A|T", "A T", "A,T", "A\\T", "/"] { expect not has_allele(call, "A") }
  expect not has_allele("152/158", "15")
}

const unread_batch = """
  accession,marker,call
  P1,m1,A/T\nP2,m1,A/A\nP3,m1,A/?\nP4,m1,?/?\nP5,m1,A/\nP6,m1,NA/NA

  """

test "a sample with an unread allele isn't known to lack anything" with scenarios {
  with_store(() => {
    expect run_command("load db -", unread_batch) == printed("saved: 6 results for 6 accessions\n")
    expect run_command(each("search db 'not m1 has T'", "search db m1!=A/T")) == printed("P2\n")
    expect run_command("search db 'm1 has A or not m1 has A'") == printed("P1\nP2\nP3\nP5\n")
    expect run_command("search db m1=A/?")
      == failed(1, "query, column 4: A/? is a half-read call, and not a variant")
  })
}

test "N/A is a missing call, and not a carrier of A" with scenarios {
  with_store(() => {
    input =
      unread_batch + "P7,m1,N/A\nP8,m1,#N/A\nP9,m1,. / T\nP10,m1,A/N\nP11,m1,n/a\nP12,m1,G/G\n"
    expect run_command("load db -", input) == printed("saved: 12 results for 12 accessions\n")
    expect run_command("search db 'not m1 has T'") == printed("P2\nP10\nP12\n")
    expect run_command("search db 'm1 has A or not m1 has A'")
      == printed("P1\nP2\nP3\nP5\nP10\nP12\n")
    expect run_command("search db m1!=A/A") == printed("P1\nP10\nP12\n")
    expect run_command("search db m1!=N/A")
      == failed(1, "query, column 5: N/A is a missing call, and not a variant")

    write_file(
      "retest.csv",
      "accession,marker,call\nP1,m1,A/?\nP2,m1,./.\nP3,m1,A/T\nP4,m1,A/?\nP7,m1,G/G\n"
        + "P12,m1,N/A\nP10,m1,A/N\n",
    )
    expect run_command("preview db retest.csv --keep-known") == printed("""
      would save: 7 results for 7 accessions
      new: 0 accessions, 0 markers
      calls: 1 added, 1 confirmed, 1 changed, 0 blanked, 3 kept, 1 still missing
      differs at 1 of 1 marker: P3

      """)
  })
}
