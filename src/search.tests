import ./query

table Call | variant: Str? {
  a        | "A"
  t        | "T"
  missing  | none
}

// Returns true if a search finds an accession that has these calls at the markers m and n.
fn finds(text: Str, m: Call, n: Call, is_deleted: Bool = false) -> Bool {
  accession = 70
  var columns = Columns(), live = Bitmap {}
  columns.get_or_insert("m", Column {}).record(accession, m.variant)
  columns.get_or_insert("n", Column {}).record(accession, n.variant)
  live.add(accession)
  if is_deleted { live.remove(accession) }
  matching(query.parse(text), columns, live).has(accession)
}

test "lacking a variant means being known to have another" {
  m = each(Call.all)
  expect finds(each("m!=A", "not m=A", "not not not m=A", "m=T"), m, :a) == (m is :t)
  expect finds(each("m=A", "not m!=A", "not not m=A"), m, :a) == (m is :a)
}

test "every known call differs from a variant that nobody has" {
  m = each(Call.all)
  expect not finds("m=G", m, :a)
  expect finds("m!=G", m, :a) == (m is not :missing)
}

test "lacking an allele means having a known call without it" {
  m = each(Call.all)
  expect finds(each("m has A", "not not m has A", "not m has T"), m, :a) == (m is :a)
  expect finds(each("not m has G", "m has A or not m has A"), m, :a) == (m is not :missing)
}

test "one known side can settle an operator" {
  m = each(Call.all)
  n = each(Call.all)
  expect finds("m=A and n=A", m, n) == (m is :a and n is :a)
  expect finds("m=A or n=A", m, n) == (m is :a or n is :a)
  expect finds("not (m=A and n=A)", m, n) == (m is :t or n is :t)
  expect finds("not (m=A or n=A)", m, n) == (m is :t and n is :t)
}

test "a missing call is unknown at any depth" {
  text = "{"not ".repeat(each(0, 1, 2, 10_000, 10_001))}(m=A or not m=A)"
  expect not finds(text, :missing, :a)
}

test "a deleted accession isn't found" {
  expect not finds(each("m=A", "m!=A", "not (m=A and n=T)"), each(Call.all), :a, is_deleted: true)
}
