test "an allele that's blank, ?, NA or . is unread, whatever spaces are around it" {
  unread = each("", " ", "?", "NA", ".", " ?", "\u{a0}NA\u{2003}")
  expect reading_of(each("{unread}", "{unread}/{unread}", "?/{unread}/.")) is :missing
  expect reading_of(each("A/{unread}", "{unread}/A", "A/{unread}/T")) is :half_read
}

test "any other allele was read" {
  allele = each("A", "N", "na", "NAN", "??", "..", "-", "0", "1.5", "A?", "A|?")
  expect reading_of(each("{allele}", "T/{allele}")) is :whole
}

test "exactly N/A, n/a and #N/A are missing calls, and not lists of alleles" {
  expect reading_of(each("N/A", "n/a", "#N/A")) is :missing
  expect reading_of(each("A/N", "N/a", "#n/a", "N / A", "N/A/T", "#N")) is :whole
}

test "only a slash separates alleles, which match whole and in the same case" {
  for call in ["A", "A/T", "T / A", "G/G/T/A", "T/\u{a0}A\u{2003}/G", "A/", "//A", "?/A"] {
    expect has_allele(call, "A")
  }

  for call in ["AT", "a/G", "A|T", "A T", "A,T", "A\\T", "/"] { expect not has_allele(call, "A") }
  expect not has_allele("152/158", "15")
}
