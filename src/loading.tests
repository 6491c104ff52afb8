import server/scenarios { CommandResult, run_command }
import ./commands { failed, printed, with_store }

test "a batch can come from standard input, with the lab's own word for missing" with scenarios {
  with_store(() => {
    input = "accession,marker,call\r\nq,m,--\r\n"
    expect run_command("load db - --missing=--", input)
      == printed("saved: 1 result for 1 accession\n")
    expect run_command("search db m!=A") == printed("")
  })
}

test "with --keep-known, the last known result counts, or else the stored call stays"
    with scenarios {
  with_store(() => {
    input = "accession,marker,call\np,m,\np,n,--\nq,m,G\nq,m,C\nq,m,NA\nr,m,?\nr,m,C\n"
    expect run_command("load db - --keep-known --missing=--", input)
      == printed("saved: 7 results for 3 accessions\n")
    expect run_command("search db 'm=A and n=G'") == printed("p\n")
    expect run_command("search db m=C") == printed("q\nr\n")
  })
}

test "with --keep-known, a missing result still adds its names, or is refused" with scenarios {
  with_store(() => {
    input = "accession,marker,call\ns,k,\n"
    expect run_command("load db - --keep-known", input)
      == printed("saved: 1 result for 1 accession\n")
    expect run_command("check db") == printed("ok: 4 accessions, 0 deleted, 3 markers\n")
    expect run_command("delete db s").exit_code == 0
    expect run_command("load db - --keep-known", input)
      == failed(1, "the batch has a result for s, which was deleted")
  })
}

test "a half-read result replaces a call, but not with --keep-known" with scenarios {
  with_store(() => {
    input = "accession,marker,call\np,m,G/?\nq,m,C\nq,m,G/?\nr,m,G/?\n"
    expect run_command("load db - --keep-known", input).exit_code == 0
    expect run_command("search db 'm=A or m=C'") == printed("p\nq\n")
    expect run_command("search db 'm has G'")
      == CommandResult { stderr: "seedbits: warning: no call at m has G\n" }

    expect run_command("load db -", input).exit_code == 0
    expect run_command("search db 'm has G'") == printed("p\nq\nr\n")
  })
}

test "each deleted accession is reported once, in the order that the batch first names them"
    with scenarios {
  with_store(() => {
    expect run_command("load db second.csv").exit_code == 0
    expect run_command("delete db p r s").exit_code == 0
    input = "accession,marker,call\nr,m,A\nq,m,T\nr,n,G\np,m,NA\nr,k,A\n"
    stderr = "seedbits: the batch has a result for r, which was deleted\n"
      + "seedbits: the batch has a result for p, which was deleted\n"
    expect run_command("load db -", input) == CommandResult { exit_code: 1, stderr }
  })
}
