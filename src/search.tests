import server/scenarios { CommandResult, run_command }
import ./commands { failed, printed, with_store }
import ./query

table Call | variant: Str? {
  a        | "A"
  t        | "T"
  missing  | none
}

// Returns true if a search finds an accession that has these calls at the markers m and n.
fn finds(text: Str, m: Call, n: Call, is_deleted: Bool = false) -> Bool {
  accession = 70
  var columns = Columns(), live = Bitmap {}
  columns.get_or_insert("m", Column {}).record(accession, m.variant)
  columns.get_or_insert("n", Column {}).record(accession, n.variant)
  live.add(accession)
  if is_deleted { live.remove(accession) }
  matching(query.parse(text), columns, live).has(accession)
}

test "lacking a variant means being known to have another" {
  m = each(Call.all)
  expect finds(each("m!=A", "not m=A", "not not not m=A", "m=T"), m, :a) == (m is :t)
  expect finds(each("m=A", "not m!=A", "not not m=A"), m, :a) == (m is :a)
}

test "every whole call differs from a variant that nobody has" {
  m = each(Call.all)
  expect not finds("m=G", m, :a)
  expect finds("m!=G", m, :a) == (m is not :missing)
}

test "lacking an allele means having a whole call without it" {
  m = each(Call.all)
  expect finds(each("m has A", "not not m has A", "not m has T"), m, :a) == (m is :a)
  expect finds(each("not m has G", "m has A or not m has A"), m, :a) == (m is not :missing)
}

test "one known side can settle an operator" {
  m = each(Call.all)
  n = each(Call.all)
  expect finds("m=A and n=A", m, n) == (m is :a and n is :a)
  expect finds("m=A or n=A", m, n) == (m is :a or n is :a)
  expect finds("not (m=A and n=A)", m, n) == (m is :t or n is :t)
  expect finds("not (m=A or n=A)", m, n) == (m is :t and n is :t)
}

test "a missing call is unknown at any depth" {
  text = "{"not ".repeat(each(0, 1, 2, 10_000, 10_001))}(m=A or not m=A)"
  expect not finds(text, :missing, :a)
}

test "a deleted accession isn't found" {
  expect not finds(each("m=A", "m!=A", "not (m=A and n=T)"), each(Call.all), :a, is_deleted: true)
}

test "a variant that no call has gets a warning, as it may be mistyped" with scenarios {
  with_store(() => {
    stderr = "seedbits: warning: no call at m is a\n"
    expect run_command("search db m=a") == CommandResult { stderr }
    expect run_command("search db 'm!=a or m!=a'") == CommandResult { stdout: "p\nq\n", stderr }
  })
}

test "a search for what lacks a variant never lists a carrier, even with a space after it"
    with scenarios {
  with_store(() => {
    expect run_command("load db -", input: "accession,marker,call\np,m,A\u{a0}\n").exit_code == 0
    expect run_command(each("search db 'm!=A\u{a0}'", `search db 'm!="A "'`)) == printed("q\n")
  })
}

const allele_batch = """
  accession,marker,call
  PI7,m1,A/T\nPI7,ssr 2,152/158\nPI7,has,x
  PI2,m1,T / A\nPI2,ssr 2,15/160\nPI2,has,has/x
  PI3,m1,T/T\nPI3,ssr 2,158/152\nPI3,has,has
  PI4,m1,A\nPI4,ssr 2,1520\nPI4,has,x
  PI5,m1,G/G/T/A\nPI5,ssr 2,152 bp/160\nPI5,has,y
  PI6,m1,AT\nPI6,ssr 2,152\nPI6,has,x/y
  PI1,m1,a/G\nPI1,ssr 2,160/160\nPI1,has,x
  PI8,m1,A|T\nPI8,ssr 2,152/152\nPI8,has,y

  """

test "a breeder finds the carriers of an allele" with scenarios {
  with_store(() => {
    expect run_command("load db -", allele_batch) == printed("saved: 24 results for 8 accessions\n")
    expect run_command("search db 'm1 has A'") == printed("PI7\nPI2\nPI4\nPI5\n")
    expect run_command(`search db 'not m1 HAS A and "ssr 2" has 152'`) == printed("PI3\nPI6\nPI8\n")
    expect run_command("search db '(m1 has T and m1 has A) and m1!=A/T'") == printed("PI2\nPI5\n")
    expect run_command(`search db 'has has has or has=y and "ssr 2" has "152 bp"'`)
      == printed("PI2\nPI3\nPI5\n")
    expect run_command(`search db 'm1 has C or "ssr 2" has 15'`)
      == CommandResult { stdout: "PI2\n", stderr: "seedbits: warning: no call at m1 has C\n" }
    expect run_command("search db 'm1 has A/T'")
      == failed(1, "query, column 8: an allele can't have a / in it, so ask for each one by itself")
    expect run_command("search db 'x has A'") == failed(1, "there's no marker called x")
  })
}

test "an allele that no stored call has gets one warning for each marker" with scenarios {
  with_store(() => {
    stderr = "seedbits: warning: no call at m has a\n"
      + "seedbits: warning: no call at m is a\n"
      + "seedbits: warning: no call at n has a\n"
    expect run_command(`search db 'm has a or m=a or n has a or not m HAS " a"'`)
      == CommandResult { stdout: "p\nq\n", stderr }

    // A deleted accession's call is still stored, but a corrected one isn't.
    expect run_command("delete db q").exit_code == 0
    expect run_command("load db -", input: "accession,marker,call\np,m,G/C\n").exit_code == 0
    expect run_command("search db 'm has T or m has A'")
      == CommandResult { stderr: "seedbits: warning: no call at m has A\n" }
  })
}
