# seedbits

A crash-safe storage engine for a seed bank's genetic marker calls. It keeps a paged bitmap for each
variant of each marker, and answers Boolean searches in which a missing call stays unknown.

Build it with `stet build -o seedbits`.

```console
$ printf 'accession,marker,call\nPI1,m1,A\nPI2,m1,T\nPI3,m1,\nPI3,m2,G\n' > lab.csv
$ ./seedbits init bank.db
$ ./seedbits load bank.db lab.csv
saved: 4 results for 3 accessions
$ ./seedbits search bank.db 'not m1=A'
PI2
$ printf 'accession,marker,call\nPI1,m1,C\n' | ./seedbits load bank.db -
saved: 1 result for 1 accession
$ ./seedbits delete bank.db PI2
saved: 1 accession deleted
$ ./seedbits search bank.db 'm1!=T or m2=G'
PI1
PI3
$ ./seedbits check bank.db
ok: 2 accessions, 1 deleted, 2 markers
```

**A batch** is CSV with the columns `accession`, `marker` and `call`. A later result replaces an
earlier one, which is how to correct it. A blank, `?` or `NA` is a missing call. If your lab writes
something else, pass it as in `--missing=./.`, or it will be taken for a variant.

**A query** combines `marker=variant` and `marker!=variant` with `not`, `and` and `or`, which bind
in that order, and with parentheses to any depth. Put a name in double quotes if it has a space or
one of `()=!"`, or is `not`, and double any quote inside it. A search lists the accessions for which
the query is known to be true, by SQL's three-valued logic.

**The exit code** is 1 for a request that's refused and changes nothing, 2 for a wrong command line,
and 3 if a file or standard output can't be read or written, or the store is damaged. It's 141 if the
output's reader goes away, as after `| head`, 102 if memory runs out, and 101 for a bug. A load or a
deletion that doesn't print `saved` is whole or absent, and is safe to run again. If it's only that
line that can't be written, the message says that the change was saved.

## How it's stored
A store is one file of 4,096-byte pages, each of which has a checksum. Pages 0 and 1 are copies of
the header, which leads to a catalog of every bitmap's pages. A batch writes the pages that it
changes, and a new catalog, to free pages. It syncs them, and then writes and syncs each copy of the
header in turn, with the next generation number. The newest whole copy counts, so there's no log to
replay. To recover, the next writer writes the header again, and cuts off the unused pages at the
end. src/layout.stet has the format, and src/pager.stet the protocol.

A bitmap page covers 32,768 accessions, and each variant takes at least one. So a million accessions
at 20 markers with three variants each take 16 MB, but 400 accessions at 50,000 such markers take
about 600 MB. On a four-core machine, those 20 million results load in 3 and 6 seconds, with about
330 MB of memory. A short search or a small correction then takes under 0.1 s.

## What's proved
- Given the bitmaps and a parsed query of any depth, a search selects exactly the accessions that
  aren't deleted and for which three-valued logic says true. Each of them satisfies the query
  whatever its missing calls turn out to be.
- Recording a call leaves the accession with just that variant, or none if it's missing, and changes
  no other accession's call.
- A deletion removes just the accessions that it names from the live bitmap, and enrolling a batch's
  accessions changes no existing one's bit there.
- A commit never overwrites a page that's listed as in use, and recovery never cuts one off. Neither
  writes a copy of the header until its earlier writes have been synced.
- A command commits at most once, and only reports `saved` after its commit has synced both copies.

## What's only tested
- Parsing batches and queries, matching names to numbers, listing the pages in use, and writing
  bitmaps to pages and reading them back. The whole command is compared with a slow model.
- That those steps add up to crash safety. Simulations try a kill, a power cut and a disk error at
  each file operation, and again during recovery. A script also kills the real program as it loads.
- That commands which run at the same time take turns.

Checksums are checked at run time, on every page that's read. They detect damage, but can't repair
it, so keep backups.
