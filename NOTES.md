# Notes

## Rules that must always hold
1. A search finds every accession whose calls are known to satisfy it, and no other. Each sample
   that it lists satisfies the query whatever its missing calls and unread alleles turn out to be,
   however deeply the negations are nested, and whichever version stored the calls. So a search for
   samples that lack a variant finds only those known to have a different one.
2. The order of a call's alleles never changes what `has` finds. `N/A`, `n/a` and `#N/A` are missing
   calls, and not lists of alleles.
3. A deleted accession never turns up. Deletion is permanent, and a result for a deleted accession
   refuses its batch.
4. A correction replaces the earlier call, and changes no other call.
5. With `--keep-known`, a stored call stays as it is, or gives way to a whole one.
6. Every result line of a saved batch was read as its own result.
7. Each batch is whole or absent, whenever the process is killed, even during recovery. One that was
   reported as saved is still there. One that was refused changes no call, and adds no accession or
   marker.
8. A damaged file is reported, and never gives a wrong answer. There are two exceptions. A commit
   that's lost from both copies of the header can't be seen. And with one damaged copy, a command
   warns and carries on, though the last change may be absent. No command uses that store, or mends
   the copy, before it has given the warning, even one that's then refused. If it can't write the
   warning, it exits with 3, and leaves the store as it is.
9. A preview never changes a byte of the store, and reports exactly what a load of that batch, with
   those options, would do to it. It refuses just the batches that the load would, with the same
   message and exit code. But with two damaged pages, a preview and its load may name different
   ones.
10. Searches that start later can't keep a load or a deletion waiting. Killing a command that's
    waiting holds up no other.

## Other rules that a user would notice

### Names and queries
- The spaces around a name are dropped even inside quotes, in a batch, a query or a deletion. The
  same spaces are dropped around an allele.
- An allele matches only in the same case, and so do the unread ones, so `na` was read.
- A query's keywords may be in any case. `has` is a keyword only straight after a marker, so a name
  that's `has` needs no quotes.
- A query is refused if it names a marker that no batch had, or an allele with a `/` in it, even in
  quotes.
- A variant or an allele that no stored call at its marker has gets a warning, and the search goes
  ahead. Each warning comes once, in the query's order, and `m=C or m has C` gets one of each kind.
  A deleted accession's call still counts as stored, and so does a half-read one.

### Batches
- A batch's columns may be in any order, and their headings in any case. Other columns are ignored.
- A name with a control character is refused, and so is a blank accession or marker.
- One bad line refuses the batch, and the first is the one that's reported. A last line that lacks
  its line break, in a batch that needs one, is reported as cut off whatever else is wrong with it.
- A second header row is any later row with `accession`, `marker` and `call` all among its cells,
  even ignored ones, in any order and case. Spaces around a cell, and a byte order mark at the start
  of the row, are disregarded. A row with only one or two of those words is a result.
- A CR alone isn't a line break. So it doesn't end a batch, and an ignored cell may have one in
  quotes.
- A missing result adds its accession and marker, counts in the `saved` line, and is refused for a
  deleted accession, even with `--keep-known`.
- A batch that's refused for deleted accessions gets one message for each, in the order that it
  first names them.

### Previews
- A variant is new at a marker if only deleted accessions have it there, or none, and one would
  after the load.
- A preview lists new variants in byte order. `differs` lines with equally many changed calls are in
  a search's order.
- `preview --list` orders its rows as a search would, and then by marker in byte order. It quotes
  just the cells that have a comma or a quote, and ends its lines with LF.
- A missing call that an earlier version stored as a variant, such as `?/?`, is missing to a preview
  too. So a result for it is added or still missing, and isn't in the list.
- A preview reports the damage that the load would meet, so not a bad page at another marker, unless
  the file has been cut short of it.

### Deletions
- One name that was never loaded refuses the whole deletion. Deleting one twice is harmless.
- A deleted accession's name and calls are hidden, but stay in the file.

### The store
- Only `init` makes a store.
- A batch with a bad line, or a query that can't be parsed, is refused before the store is opened.
  So it gets no warning about the header, and mends nothing.
- A command joins the line for the store once it has read its batch. One that's suspended keeps its
  place, and so holds up those behind it, as it would if it had the store.
- A version from before there was a line doesn't wait in it, but still never uses the store during a
  change. Nor is there a line while another program has an `fcntl` lock on all of the file.
- A store from before headers had a generation still opens, and gets one at its next commit. Until
  then its first whole copy counts. After that, the earlier program calls its header damaged.
- `check` doesn't look for two accessions with one name. Only an early version could make those,
  when a store's first name began with a byte order mark. Searches treat them as two samples, and a
  deletion removes both.
