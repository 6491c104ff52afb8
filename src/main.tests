// Whole sessions, and what all commands have in common. Each subject's own tests are in its file.
import server/scenarios { run_command, start_command, write_file }
import ./commands { failed, printed, with_store }

test "a curator loads, corrects, deletes and searches" with scenarios {
  with_store(() => {
    expect run_command("search db 'not m=A'") == printed("q\n")
    expect run_command("search db 'not (m=A and n=G)'") == printed("q\nr\n")
    expect run_command("load db second.csv") == printed("saved: 4 results for 3 accessions\n")
    expect run_command("search db 'not (m=A and n=G)'") == printed("p\nq\n")
    expect run_command("delete db q") == printed("saved: 1 accession deleted\n")
    expect run_command("search db 'not (m=A and n=G)'") == printed("p\n")
    expect run_command("search db 'n=G and m=A'") == printed("")
    expect run_command("check db") == printed("ok: 3 accessions, 1 deleted, 3 markers\n")
  })
}

test "a request that's refused changes nothing" with scenarios {
  with_store(() => {
    expect run_command("delete db q").exit_code == 0
    expect run_command("load db -", input: "accession,marker,call\np,m,T\np,m\n")
      == failed(1, "line 3: expected 3 cells, but there are 2")
    expect run_command("load db -", input: "accession,marker,call\np,m,T\nq,m,T\n")
      == failed(1, "the batch has a result for q, which was deleted")
    expect run_command("delete db p x") == failed(1, "there's no accession called x")
    expect run_command("search db x=A") == failed(1, "there's no marker called x")
    expect run_command("search db '(m=A'") == failed(1, "query, column 5: expected )")
    expect run_command("delete db").exit_code == 2
    expect run_command("init db") == failed(3, "\"db\": it already exists")
    expect run_command("search db m=A") == printed("p\n")
  })
}

test "a reader that goes away ends the tool with 141" with scenarios {
  with_store(() => {
    process = start_command(
      each(
        "search db m=A",
        "check db",
        "load db second.csv",
        "delete db p",
        "preview db second.csv",
        "preview db second.csv --list",
      )
    )
    process.close_output()
    expect process.wait_for_exit(1m) == 141
  })
}

test "whole, half-read and missing calls go through a load, a search and a preview" with scenarios {
  scenarios.run(main, autostart: false, () => {
    input = "accession,marker,call\nP1,m1,A/T\nP1,m2,G\nP2,m1,0\nP2,m2,C\nP3,m1,A/0\nP3,m2,\n"
      + "P4,m1,T/?\nP4,m2,G\nP5,m1,T/T\nP5,m2,C\nP5,m1,A/A\nP6,m1,A/A\nP6,m2,G\n"
    expect run_command("init db") == printed("")
    expect run_command("load db - --missing=0", input)
      == printed("saved: 13 results for 6 accessions\n")
    expect run_command("delete db P1 P9") == failed(1, "there's no accession called P9")
    expect run_command("delete db ' P6 ' P6") == printed("saved: 1 accession deleted\n")
    expect run_command("init db") == failed(3, "\"db\": it already exists")
    expect run_command("search db 'not (m1 has A and not not m2=C)'") == printed("P1\nP4\n")

    write_file(
      "retest.csv",
      "\u{feff}accession,marker,call\nP5,m2,#N/A\nP4,m1,T/A\nP3,m1,0/0\nP2,m1,./.\nP2,m2,0\n"
        + "P1,m1,A/?\n",
    )
    expect run_command("preview db retest.csv --missing=0 --list") == printed("""
      accession,marker,call,becomes
      P1,m1,A/T,A/?
      P2,m2,C,
      P3,m1,A/0,0/0
      P4,m1,T/?,T/A
      P5,m2,C,

      """)
    expect run_command("search db 'm1=A/T or m3=A'") == failed(1, "there's no marker called m3")
  })
}
