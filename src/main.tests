// These tests run the real main on a simulated machine.
import server/scenarios { CommandResult, run_command, start_command, write_file }
import ./commands { failed, printed, store_file, with_store }
import ./helpers { open_quote }

test "a curator loads, corrects, deletes and searches" with scenarios {
  with_store(() => {
    expect run_command("search db 'not m=A'") == printed("q\n")
    expect run_command("search db 'not (m=A and n=G)'") == printed("q\nr\n")
    expect run_command("load db second.csv") == printed("saved: 4 results for 3 accessions\n")
    expect run_command("search db 'not (m=A and n=G)'") == printed("p\nq\n")
    expect run_command("delete db q") == printed("saved: 1 accession deleted\n")
    expect run_command("search db 'not (m=A and n=G)'") == printed("p\n")
    expect run_command("search db 'n=G and m=A'") == printed("")
    expect run_command("check db") == printed("ok: 3 accessions, 1 deleted, 3 markers\n")
  })
}

test "a batch can come from standard input, with the lab's own word for missing" with scenarios {
  with_store(() => {
    input = "accession,marker,call\r\nq,m,--\r\n"
    expect run_command("load db - --missing=--", input)
      == printed("saved: 1 result for 1 accession\n")
    expect run_command("search db m!=A") == printed("")
  })
}

test "with --keep-known, the last known result counts, or else the stored call stays"
    with scenarios {
  with_store(() => {
    input = "accession,marker,call\np,m,\np,n,--\nq,m,G\nq,m,C\nq,m,NA\nr,m,?\nr,m,C\n"
    expect run_command("load db - --keep-known --missing=--", input)
      == printed("saved: 7 results for 3 accessions\n")
    expect run_command("search db 'm=A and n=G'") == printed("p\n")
    expect run_command("search db m=C") == printed("q\nr\n")
  })
}

test "with --keep-known, a missing result still adds its names, or is refused" with scenarios {
  with_store(() => {
    input = "accession,marker,call\ns,k,\n"
    expect run_command("load db - --keep-known", input)
      == printed("saved: 1 result for 1 accession\n")
    expect run_command("check db") == printed("ok: 4 accessions, 0 deleted, 3 markers\n")
    expect run_command("delete db s").exit_code == 0
    expect run_command("load db - --keep-known", input)
      == failed(1, "the batch has a result for s, which was deleted")
  })
}

test "a variant that no call has gets a warning, as it may be mistyped" with scenarios {
  with_store(() => {
    stderr = "seedbits: warning: no call at m is a\n"
    expect run_command("search db m=a") == CommandResult { stderr }
    expect run_command("search db 'm!=a or m!=a'") == CommandResult { stdout: "p\nq\n", stderr }
  })
}

test "a search for what lacks a variant never lists a carrier, even with a space after it"
    with scenarios {
  with_store(() => {
    expect run_command("load db -", input: "accession,marker,call\np,m,A\u{a0}\n").exit_code == 0
    expect run_command(each("search db 'm!=A\u{a0}'", `search db 'm!="A "'`)) == printed("q\n")
  })
}

const allele_batch = """
  accession,marker,call
  PI7,m1,A/T\nPI7,ssr 2,152/158\nPI7,has,x
  PI2,m1,T / A\nPI2,ssr 2,15/160\nPI2,has,has/x
  PI3,m1,T/T\nPI3,ssr 2,158/152\nPI3,has,has
  PI4,m1,A\nPI4,ssr 2,1520\nPI4,has,x
  PI5,m1,G/G/T/A\nPI5,ssr 2,152 bp/160\nPI5,has,y
  PI6,m1,AT\nPI6,ssr 2,152\nPI6,has,x/y
  PI1,m1,a/G\nPI1,ssr 2,160/160\nPI1,has,x
  PI8,m1,A|T\nPI8,ssr 2,152/152\nPI8,has,y

  """

test "a breeder finds the carriers of an allele" with scenarios {
  with_store(() => {
    expect run_command("load db -", allele_batch) == printed("saved: 24 results for 8 accessions\n")
    expect run_command("search db 'm1 has A'") == printed("PI7\nPI2\nPI4\nPI5\n")
    expect run_command(`search db 'not m1 HAS A and "ssr 2" has 152'`) == printed("PI3\nPI6\nPI8\n")
    expect run_command("search db '(m1 has T and m1 has A) and m1!=A/T'") == printed("PI2\nPI5\n")
    expect run_command(`search db 'has has has or has=y and "ssr 2" has "152 bp"'`)
      == printed("PI2\nPI3\nPI5\n")
    expect run_command(`search db 'm1 has C or "ssr 2" has 15'`)
      == CommandResult { stdout: "PI2\n", stderr: "seedbits: warning: no call at m1 has C\n" }
    expect run_command("search db 'm1 has A/T'")
      == failed(1, "query, column 8: an allele can't have a / in it, so ask for each one by itself")
    expect run_command("search db 'x has A'") == failed(1, "there's no marker called x")
  })
}

test "an allele that no stored call has gets one warning for each marker" with scenarios {
  with_store(() => {
    stderr = "seedbits: warning: no call at m has a\n"
      + "seedbits: warning: no call at m is a\n"
      + "seedbits: warning: no call at n has a\n"
    expect run_command(`search db 'm has a or m=a or n has a or not m HAS " a"'`)
      == CommandResult { stdout: "p\nq\n", stderr }

    // A deleted accession's call is still stored, but a corrected one isn't.
    expect run_command("delete db q").exit_code == 0
    expect run_command("load db -", input: "accession,marker,call\np,m,G/C\n").exit_code == 0
    expect run_command("search db 'm has T or m has A'")
      == CommandResult { stderr: "seedbits: warning: no call at m has A\n" }
  })
}

const unread_batch = """
  accession,marker,call
  P1,m1,A/T\nP2,m1,A/A\nP3,m1,A/?\nP4,m1,?/?\nP5,m1,A/\nP6,m1,NA/NA

  """

test "a sample with an unread allele isn't known to lack anything" with scenarios {
  with_store(() => {
    expect run_command("load db -", unread_batch) == printed("saved: 6 results for 6 accessions\n")
    expect run_command(each("search db 'not m1 has T'", "search db m1!=A/T")) == printed("P2\n")
    expect run_command("search db 'm1 has A or not m1 has A'") == printed("P1\nP2\nP3\nP5\n")
    expect run_command("search db m1=A/?")
      == failed(1, "query, column 4: A/? is a half-read call, and not a variant")
  })
}

test "N/A is a missing call, and not a carrier of A" with scenarios {
  with_store(() => {
    input =
      unread_batch + "P7,m1,N/A\nP8,m1,#N/A\nP9,m1,. / T\nP10,m1,A/N\nP11,m1,n/a\nP12,m1,G/G\n"
    expect run_command("load db -", input) == printed("saved: 12 results for 12 accessions\n")
    expect run_command("search db 'not m1 has T'") == printed("P2\nP10\nP12\n")
    expect run_command("search db 'm1 has A or not m1 has A'")
      == printed("P1\nP2\nP3\nP5\nP10\nP12\n")
    expect run_command("search db m1!=A/A") == printed("P1\nP10\nP12\n")
    expect run_command("search db m1!=N/A")
      == failed(1, "query, column 5: N/A is a missing call, and not a variant")

    write_file(
      "retest.csv",
      "accession,marker,call\nP1,m1,A/?\nP2,m1,./.\nP3,m1,A/T\nP4,m1,A/?\nP7,m1,G/G\n"
        + "P12,m1,N/A\nP10,m1,A/N\n",
    )
    expect run_command("preview db retest.csv --keep-known") == printed("""
      would save: 7 results for 7 accessions
      new: 0 accessions, 0 markers
      calls: 1 added, 1 confirmed, 1 changed, 0 blanked, 3 kept, 1 still missing
      differs at 1 of 1 marker: P3

      """)
  })
}

test "a half-read result replaces a call, but not with --keep-known" with scenarios {
  with_store(() => {
    input = "accession,marker,call\np,m,G/?\nq,m,C\nq,m,G/?\nr,m,G/?\n"
    expect run_command("load db - --keep-known", input).exit_code == 0
    expect run_command("search db 'm=A or m=C'") == printed("p\nq\n")
    expect run_command("search db 'm has G'")
      == CommandResult { stderr: "seedbits: warning: no call at m has G\n" }

    expect run_command("load db -", input).exit_code == 0
    expect run_command("search db 'm has G'") == printed("p\nq\nr\n")
  })
}

test "a request that's refused changes nothing" with scenarios {
  with_store(() => {
    expect run_command("delete db q").exit_code == 0
    expect run_command("load db -", input: "accession,marker,call\np,m,T\np,m\n")
      == failed(1, "line 3: expected 3 cells, but there are 2")
    expect run_command("load db -", input: "accession,marker,call\np,m,T\nq,m,T\n")
      == failed(1, "the batch has a result for q, which was deleted")
    expect run_command("delete db p x") == failed(1, "there's no accession called x")
    expect run_command("search db x=A") == failed(1, "there's no marker called x")
    expect run_command("search db '(m=A'") == failed(1, "query, column 5: expected )")
    expect run_command("delete db").exit_code == 2
    expect run_command("init db") == failed(3, "\"db\": it already exists")
    expect run_command("search db m=A") == printed("p\n")
  })
}

test "each deleted accession is reported once, in the order that the batch first names them"
    with scenarios {
  with_store(() => {
    expect run_command("load db second.csv").exit_code == 0
    expect run_command("delete db p r s").exit_code == 0
    input = "accession,marker,call\nr,m,A\nq,m,T\nr,n,G\np,m,NA\nr,k,A\n"
    stderr = "seedbits: the batch has a result for r, which was deleted\n"
      + "seedbits: the batch has a result for p, which was deleted\n"
    expect run_command("load db -", input) == CommandResult { exit_code: 1, stderr }
  })
}

test "two lab files that were joined are refused at the second header" with scenarios {
  with_store(() => {
    before = store_file()
    write_file(
      "joined.csv",
      "accession,marker,call\nPI1,m1,A\nPI2,m1,T\nmarker,accession,call\nm1,PI1,T\nm1,PI3,T\n",
    )
    problem = "this is a second header row, so two files may have been joined"
    expect run_command("load db joined.csv") == failed(1, "line 4: {problem}")

    input = "accession,marker,call,plate\r\nPI1,m1,A,7\r\n"
      + "\u{feff}Call,plate, MARKER ,Accession\r\nT,8,m1,PI2\r\n"
    expect run_command("load db -", input) == failed(1, "line 3: {problem}")
    expect store_file() == before
  })
}

test "ditto marks don't hide a result" with scenarios {
  with_store(() => {
    before = store_file()
    write_file("ditto.csv", "accession,marker,call,note\nP1,m1,T,retest\nP2,m1,T,\"\nP3,m1,T,\"\n")
    expect run_command("{each("load", "preview")} db ditto.csv")
      == failed(1, "line 3: {open_quote}")
    expect store_file() == before
  })
}

fn cut_off(line: Int) -> CommandResult {
  failed(1, "line {line}: there's no line break at its end, so the batch may have been cut off")
}

test "a piped batch that's cut off in its last call is refused" with scenarios {
  with_store(() => {
    before = store_file()
    input = "accession,marker,call\nPI1,m1,A/T\nPI2,m1,A"
    expect run_command("load db -", input) == cut_off(3)
    expect store_file() == before
  })
}

// Each row has a call of A/T, and a note that may be quoted.
const whole_batch =
  "\u{feff}note,accession,marker,call\r\n" + "é,p,k,A/T\n\n\"one, two\",q,k,\"A/T\"\r\n,r,k,A/T\r\n"

test "wherever a piped batch is cut, only whole results are saved" with scenarios {
  with_store(() => {
    before = store_file()
    input = whole_batch.bytes[..each(1..=whole_batch.size)]
    outcome = run_command("load db -", input)
    breaks = input.count(byte => byte == '\n')
    if not input.ends_with("\n") {
      expect outcome == cut_off(breaks + 1)
    } else {
      expect outcome.exit_code == 0
      if breaks > 1 { expect run_command("search db k!=A/T") == printed("") }
    }

    if outcome.exit_code != 0 { expect store_file() == before }
  })
}

test "an empty pipe has no header, and a bad line is reported ahead of a later cut" with scenarios {
  with_store(() => {
    expect run_command("load db -") == failed(1, "line 1: there's no header row")
    expect run_command("load db -", input: "accession,marker,call\np,m\nq,m,A")
      == failed(1, "line 2: expected 3 cells, but there are 2")
  })
}

test "a batch that's given by its name needs no last line break" with scenarios {
  with_store(() => {
    rows = "PI3,m1,T,\naccession,m1,G,call\nPI2,m1,C,marker\nPI1,m1,A/T,"
    mark = each("", "\u{feff}", "\u{feff}\u{feff}")
    write_file("sheet.csv", "{mark}accession,marker,call,note\n{rows}")
    expect run_command("load db sheet.csv") == printed("saved: 4 results for 4 accessions\n")
    expect run_command("load db -", input: "{mark}accession,marker,call\r\nPI2,m1,NA\r\n")
      == printed("saved: 1 result for 1 accession\n")
    expect run_command("search db 'm1=T or not m1=T'") == printed("PI3\naccession\nPI1\n")
  })
}

test "a reader that goes away ends the tool with 141" with scenarios {
  with_store(() => {
    process = start_command(
      each(
        "search db m=A",
        "check db",
        "load db second.csv",
        "delete db p",
        "preview db second.csv",
        "preview db second.csv --list",
      )
    )
    process.close_output()
    expect process.wait_for_exit(1m) == 141
  })
}

test "whole, half-read and missing calls go through a load, a search and a preview" with scenarios {
  scenarios.run(main, autostart: false, () => {
    input = "accession,marker,call\nP1,m1,A/T\nP1,m2,G\nP2,m1,0\nP2,m2,C\nP3,m1,A/0\nP3,m2,\n"
      + "P4,m1,T/?\nP4,m2,G\nP5,m1,T/T\nP5,m2,C\nP5,m1,A/A\nP6,m1,A/A\nP6,m2,G\n"
    expect run_command("init db") == printed("")
    expect run_command("load db - --missing=0", input)
      == printed("saved: 13 results for 6 accessions\n")
    expect run_command("delete db P1 P9") == failed(1, "there's no accession called P9")
    expect run_command("delete db ' P6 ' P6") == printed("saved: 1 accession deleted\n")
    expect run_command("init db") == failed(3, "\"db\": it already exists")
    expect run_command("search db 'not (m1 has A and not not m2=C)'") == printed("P1\nP4\n")

    write_file(
      "retest.csv",
      "\u{feff}accession,marker,call\nP5,m2,#N/A\nP4,m1,T/A\nP3,m1,0/0\nP2,m1,./.\nP2,m2,0\n"
        + "P1,m1,A/?\n",
    )
    expect run_command("preview db retest.csv --missing=0 --list") == printed("""
      accession,marker,call,becomes
      P1,m1,A/T,A/?
      P2,m2,C,
      P3,m1,A/0,0/0
      P4,m1,T/?,T/A
      P5,m2,C,

      """)
    expect run_command("search db 'm1=A/T or m3=A'") == failed(1, "there's no marker called m3")
  })
}
