# Notes

## Open questions
- **Should one bad copy of the header be reported?** Here it isn't, since a power cut can leave
  that. But rule 7 then can't hold if the disk loses a commit's write of one copy and also loses or
  damages the other. That file looks just like one whose commit never finished, so a deleted
  accession can turn up again while `check` says ok. The other choice is for `check` to warn of a
  bad copy, which it would also do after a harmless power cut.

## Rules that must always hold
1. A search for samples that lack a variant finds only those known to have a different one. A
   missing call stays unknown, however deeply the negations are nested.
2. A search finds every accession whose known calls satisfy it.
3. A deleted accession never turns up. Deletion is permanent, and a result for a deleted accession
   refuses its batch.
4. A correction replaces the earlier call, and changes no other call.
5. Whenever the process is killed, even during recovery, each batch is whole or absent.
6. A batch that was reported as saved is still there.
7. A damaged file is reported, and never gives a wrong answer.
8. A refused batch changes no call, and adds no accession or marker.

## Other rules that a user would notice
- An accession that was never tested at a marker is unknown there, like one whose call is missing.
- A later missing call replaces a known one, so a failed retest makes the call unknown.
- `m=A or not m=A` is unknown for a missing call. But `m=A or n=B` finds a sample that's known to
  have `n=B`, whatever happened at `m`.
- A marker with many thousands of variants needn't be fast.
- Names are case-sensitive. Spaces around them are dropped, in a batch, a query or a deletion, even
  inside quotes. In a batch, a control character or a blank accession or marker is refused. A
  query's keywords and a batch's headings may be in any case.
- A call is one opaque name, so `A/T` differs from `A`, and from `T/A`.
- A batch's columns may be in any order, and others are ignored. One bad line refuses the batch.
- A second header row is any later row with `accession`, `marker` and `call` all among its cells,
  even ignored ones, in any order and case. Spaces around a cell, and a byte order mark at the start
  of the row, are disregarded. A row with only one or two of those words is a result.
- A batch's first bad line is the one that's reported. A last line that lacks its line break, in a
  batch given as `-`, is reported as cut off whatever else is wrong with it. A CR alone isn't one.
- Within a batch, the last result for an accession and a marker counts.
- A query is refused if it names a marker that no batch had, or compares with `?` or `NA`. A variant
  that no stored call has gets a warning, and the search goes ahead.
- A search lists accessions in the order that they were first loaded. Finding none exits with 0.
- Deleting a name that was never loaded refuses the whole command. Deleting one twice is harmless.
- A deleted accession's name and calls are hidden, but stay in the file.
- Only `init` makes a store, and it refuses a path that's taken.
- Searches and checks share the store and never write to it. A load or a deletion waits to have it
  alone.
- The space that an unfinished batch took is given back by the next load or deletion.
- If one copy of the header is damaged or out of date, the next load or deletion mends it.
- A store from before headers had a generation still opens, and gets one at its next commit. Until
  then its first whole copy counts. After that, the earlier program calls its header damaged.
- `check` doesn't look for two accessions with one name. Only an early version could make those,
  when a store's first name began with a byte order mark. Searches treat them as two samples, and a
  deletion removes both.
