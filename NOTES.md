# Notes

## Rules that must always hold
1. A search for samples that lack a variant finds only those known to have a different one. A
   missing call stays unknown, however deeply the negations are nested.
2. A search finds every accession whose known calls satisfy it.
3. A deleted accession never turns up. Deletion is permanent, and a result for a deleted accession
   refuses its batch.
4. A correction replaces the earlier call, and changes no other call.
5. Whenever the process is killed, even during recovery, each batch is whole or absent.
6. A batch that was reported as saved is still there.
7. A damaged file is reported, and never gives a wrong answer. There are two exceptions. With one
   damaged copy of the header, a command warns and carries on, though the last change may be absent.
   And a commit that's lost from both copies can't be seen.
8. A refused batch changes no call, and adds no accession or marker.
9. No command uses a store with a damaged copy of its header without saying so. No load or deletion
   mends that copy before it has given the warning, even one that's then refused. A command that
   can't write the warning exits with 3, and leaves the store as it is.
10. A preview reports exactly what a load of that batch, with those options, would do to that store.
    It refuses just the batches that the load would, with the same message and exit code. But with
    two damaged pages, a preview and its load may name different ones.
11. A preview never changes a byte of the store.
12. With `--keep-known`, no known call becomes unknown, even in part.
13. The order of a call's alleles never changes what `has` finds. `N/A`, `n/a` and `#N/A` are
    missing calls, and not lists of alleles.
14. A query that was accepted before there was `has` keeps its answer, and `has` works on the stores
    from then without loading them again. But rule 15 comes first, on those stores too, and a query
    that names an unread allele, or a missing or half-read call, is refused.
15. Every sample that a search lists satisfies the query, whatever its missing calls and unread
    alleles turn out to be.
16. Every result line of a saved batch was read as its own result.
17. Searches that start later can't keep a load or a deletion waiting. Killing a command that's
    waiting holds up no other.

## Other rules that a user would notice
- An accession that was never tested at a marker is unknown there, like one whose call is missing.
- Without `--keep-known`, a later missing or half-read call replaces a known one, so a failed retest
  makes the call unknown.
- `m=A or not m=A` is unknown for a missing call. But `m=A or n=B` finds a sample that's known to
  have `n=B`, whatever happened at `m`.
- A marker with many thousands of variants needn't be fast.
- Names are case-sensitive. Spaces around them are dropped, in a batch, a query or a deletion, even
  inside quotes. In a batch, a control character or a blank accession or marker is refused. A
  query's keywords and a batch's headings may be in any case.
- Except to `has`, a call is one opaque name, so `A/T` differs from `A`, and from `T/A`.
- `has` splits a call at each `/`, and drops the same spaces around an allele as around a name. An
  allele matches whole and in the same case, and so do the unread ones. For a missing call, `has` is
  unknown.
- A missing call that an earlier version stored as a variant, such as `?/?`, is missing to a preview
  too. So a result for it is added or still missing, and isn't in the list.
- `has` is a keyword only straight after a marker, so a name that's `has` needs no quotes.
- A batch's columns may be in any order, and others are ignored. One bad line refuses the batch.
- A second header row is any later row with `accession`, `marker` and `call` all among its cells,
  even ignored ones, in any order and case. Spaces around a cell, and a byte order mark at the start
  of the row, are disregarded. A row with only one or two of those words is a result.
  A list from `preview --list` is refused for such a header row like any other batch.
- A batch's first bad line is the one that's reported. A last line that lacks its line break, in a
  batch that needs one, is reported as cut off whatever else is wrong with it.
- A CR alone isn't a line break. So it doesn't end a batch, and an ignored cell may have one in
  quotes.
- Within a batch, the last result for an accession and a marker counts. With `--keep-known` it's the
  last that's neither missing nor half-read, and if there's none, the stored call stays, even a
  half-read one. A missing result still adds its accession and marker, counts in the `saved` line,
  and is refused for a deleted accession.
- A batch that's refused for deleted accessions gets one message for each, in the order that it
  first names them.
- A preview counts each pair of accession and marker once, by the result that counts. A variant is
  new at a marker if only deleted accessions have it there, or none, and one would after the load.
- A preview lists new variants in byte order. Its `differs` lines have the most changed calls first,
  and ties in a search's order.
- `preview --list` orders its rows as a search would, and then by marker in byte order. It quotes
  just the cells that have a comma or a quote, and ends its lines with LF.
- A preview reports the damage that the load would meet, so not a bad page at another marker, unless
  the file has been cut short of it.
- A query is refused if it names a marker that no batch had, an unread allele, a missing or
  half-read call, or an allele with a `/` in it, even in quotes.
- A variant or an allele that no stored call at its marker has gets a warning, and the search goes
  ahead. Each warning comes once, in the query's order, and `m=C or m has C` gets one of each kind.
  A deleted accession's call still counts as stored, and so does a half-read one.
- A search lists accessions in the order that they were first loaded. Finding none exits with 0.
- Deleting a name that was never loaded refuses the whole command. Deleting one twice is harmless.
- A deleted accession's name and calls are hidden, but stay in the file.
- Only `init` makes a store, and it refuses a path that's taken.
- A command joins the line for the store once it has read its batch. One that's suspended keeps its
  place, and so holds up those behind it, as it would if it had the store.
- A version from before there was a line doesn't wait in it, but still never uses the store during a
  change. Nor is there a line while another program has an `fcntl` lock on all of the file.
- The space that an unfinished batch took is given back by the next load or deletion.
- If one copy of the header is damaged or out of date, the next load or deletion mends it.
- A batch with a bad line, or a query that can't be parsed, is refused before the store is opened.
  So it gets no warning about the header, and mends nothing.
- A store from before headers had a generation still opens, and gets one at its next commit. Until
  then its first whole copy counts. After that, the earlier program calls its header damaged.
- `check` doesn't look for two accessions with one name. Only an early version could make those,
  when a store's first name began with a byte order mark. Searches treat them as two samples, and a
  deletion removes both.
