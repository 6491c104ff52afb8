# seedbits

seedbits keeps a seed bank's genetic test results, and finds the samples that match a search. It
treats a missing result as unknown, and a crash can't leave a batch of results half saved.

An **accession** is a cataloged sample of seeds, and a **marker** is a known spot in the DNA.
Testing an accession at a marker gives a **call**, which names the **variant** that was found there,
or is missing if the test failed. A **store** is the one file that holds all of a bank's calls.

A store belongs on a local disk under Linux. Elsewhere, as on a Mac or a network disk, a load might
wait for ever.

## Getting started
Build the program with `stet build -o seedbits`. Then make a store, load a lab's results into it,
and search for the accessions that lack variant A at marker m1.

```console
$ printf 'accession,marker,call\nPI1,m1,A\nPI2,m1,T\nPI3,m1,\nPI3,m2,G\n' > lab.csv
$ ./seedbits init bank.db
$ ./seedbits load bank.db lab.csv
saved: 4 results for 3 accessions
$ ./seedbits search bank.db 'not m1=A'
PI2
```

PI3 isn't listed, because its call at m1 is missing, and it might have A after all.

To correct a call, load a new result for it. Here `-` reads the results from standard input.
`delete` removes accessions for good, and `check` looks for damage and says what the store holds.

```console
$ printf 'accession,marker,call\nPI1,m1,C\n' | ./seedbits load bank.db -
saved: 1 result for 1 accession
$ ./seedbits delete bank.db PI2
saved: 1 accession deleted
$ ./seedbits search bank.db 'm1!=T or m2=G'
PI1
PI3
$ ./seedbits check bank.db
ok: 2 accessions, 1 deleted, 2 markers
```

## Searching
A query is made of the comparisons `marker=variant`, `marker!=variant` and `marker has allele`.
Combine them with `not`, `and` and `or`, which bind in that order, and with parentheses to any
depth. Put a name in double quotes if it has a space or one of `()=!"`, or is `not`, and double any
quote inside it.

A search lists the accessions for which the query is known to be true, in the order that they were
first loaded. A comparison is unknown where the call is missing, or the accession was never tested,
and so is its negation. This is SQL's three-valued logic. So `m=A or not m=A` doesn't find an
accession whose call at m is missing, but `m=A or n=B` finds it if it has B at n.

### Alleles
A plant may carry several forms of a marker, which are its **alleles**. A call lists them with `/`
between, as in `152/158`. Use `has` to find the carriers of one.

```console
$ printf 'accession,marker,call\nPI1,ssr,152/158\nPI3,ssr,160/152\nPI4,ssr,158\nPI5,ssr,\n' > ssr.csv
$ ./seedbits load bank.db ssr.csv
saved: 4 results for 4 accessions
$ ./seedbits search bank.db 'ssr has 152'
PI1
PI3
$ ./seedbits search bank.db 'ssr has 158 and ssr has 152'
PI1
$ ./seedbits search bank.db 'not ssr has 152'
PI4
```

Spaces around an allele don't count, and it has to match in full, so `152/158` doesn't have `15`. To
`=`, `!=` and a preview, a call is one name, so `152/158` differs from `158/152`.

An allele that's blank, `?`, `NA` or `.` is unread. That makes three kinds of call:
- A **whole** call has no unread allele.
- A **half-read** call, like `158/?`, has both read and unread ones. For it, `has 158` is true, any
  other `has` is unknown, and so are `=` and `!=`.
- A **missing** call, like `?` or `./.`, has only unread ones. Exactly `N/A`, `n/a` and `#N/A` are
  missing too. They aren't lists of alleles, so `A/N` is an ordinary call.

A query is refused if it names an unread allele, or a missing or half-read call.

### Names
The spaces around a name are dropped, and then names are compared byte for byte. So case matters,
and an invisible character or a combining accent makes another name, even if it looks the same.

## Loading results
A **batch** of results is a CSV file with the columns `accession`, `marker` and `call`. A later
result replaces an earlier one, in the store or in the same batch, even if it's missing or
half-read. A load saves all of its batch or none of it.

If your lab has its own word for a missing call, pass it as in `--missing=--`, or it will be taken
for a variant. That option matches only a call's full text, so with `--missing=0`, the calls `A/0`
and `0/0` are still whole ones, and count as known to lack T.

To keep a failed retest from wiping out a call, use `load --keep-known`. A half-read result then
counts as a missing one, and a missing result replaces nothing. The batch's last whole result for an
accession and a marker counts, and if there's none, the stored call stays.

A batch is refused if it shows one of these signs that results may have been lost or mixed up:
- It has a second header row. Load each lab file by itself, and don't join them.
- A cell has a line break in it, even a heading or a note in a column that's ignored. That can't be
  told from ditto marks (`"`) in two rows. The message gives the line where the cell begins.
- Its last line has no line break, and it's given as `-` or isn't an ordinary file, like `<(sender)`
  or a piped `/dev/stdin`. Its sender may have died partway.

An ordinary file that's given by its name needs no last line break, as some spreadsheets write none.
So a cut anywhere in such a file, or at the end of a line in any batch, can't be seen, and what's
there is saved.

## Previewing a load
A preview takes the same batch and options as a load, and says what that load would do. It refuses
what the load would, and never changes the store.

```console
$ printf 'accession,marker,call\nPI1,m1,--\nPI3,m2,NA\nPI4,m2,G\n' > retest.csv
$ ./seedbits preview bank.db retest.csv
would save: 3 results for 3 accessions
new: 0 accessions, 0 markers
calls: 1 added, 0 confirmed, 1 changed, 1 blanked, 0 kept, 0 still missing
new variant at 1 marker: --
differs at 1 of 1 marker: PI1
```

The `calls:` line counts each pair of accession and marker once, by the result that counts.

| Stored call | The result is a variant | The result counts as missing |
|-|-|-|
| missing or untested | added | still missing |
| whole or half-read | confirmed if equal, else changed | blanked, or kept with `--keep-known` |

A `new variant` is one that no accession has at that marker now, so it can show a lab's word for
missing, as it does here. `differs` gives an accession's changed calls, out of its changed and
confirmed ones. Those with the most come first, so look there for swapped samples.

### Putting calls back
Before a load, save the output of `preview --list`, with the load's options. It has each call that
would be changed or blanked, as CSV that's a batch itself. To put those calls back, load that list
without `--missing` or `--keep-known`, since every call in it was stored as a variant, and some may
be half-read.

```console
$ ./seedbits preview bank.db retest.csv --list > undo.csv
$ cat undo.csv
accession,marker,call,becomes
PI1,m1,C,--
PI3,m2,G,
$ ./seedbits load bank.db retest.csv
saved: 3 results for 3 accessions
$ ./seedbits load bank.db undo.csv
saved: 2 results for 2 accessions
$ ./seedbits search bank.db 'm1=C or m2=G'
PI1
PI3
PI4
```

Loading the list also undoes any later corrections to those calls. And what the batch added stays:
its new accessions, markers and calls, like PI4's call at m2 here.

So the list doesn't undo the calls that a forgotten `--missing` added. To do that, load the batch
again with `--missing` and without `--keep-known`, and only then load the list. If the first load
had `--keep-known`, this also overwrites the calls that it kept, and the list doesn't have those.

## Backups and damage
Make a backup by copying the store while nothing is loading or deleting, and then run `check` on the
copy. Every page of a store has a checksum, which is checked whenever the page is read. That detects
damage, but can't repair it. So a damaged page needs the backup, and so does a copy of the header
that the disk can't read.

A store has two copies of its header. If one can be read but is damaged, `search`, `preview`,
`check`, `load` and `delete` print this on standard error, and carry on from the other:

    seedbits: warning: one copy of the header is damaged, so the last change may be absent

A power cut can also cause the warning. Either way, the file can't show whether a change was lost,
so repeat the last load or deletion. Any load or deletion can mend the copy, even one that's then
refused, and the warnings stop there, but that doesn't bring a lost change back. A command that
can't write the warning exits with 3, and leaves the store alone.

If the disk loses a change from both copies of the header, the store can open as it was before that
change, with no report.

## Several commands at once
Commands take turns with a store, in the order that they came. Searches, previews and checks run
side by side, write nothing, and work on a read-only store. A load or a deletion has the store
alone. It waits only for the commands that came before it, and later ones wait for it. A command
that has waited for 10 seconds says that others are using the store, and goes on waiting.

## Exit codes
| Code | Meaning |
|-|-|
| 0 | The command succeeded, even if it's a search that found nothing. |
| 1 | The request was refused, and changed nothing. |
| 2 | The command line is wrong. |
| 3 | A file or standard output can't be read or written, the store is damaged, or `init` was given a path that's taken. |
| 101 | The program has a bug. |
| 102 | Memory ran out. |
| 141 | The output's reader went away, as after `head`. |

A load or a deletion that doesn't print `saved` is whole or absent, and is safe to run again. If
it's only that line that can't be written, the message says that the change was saved.

## Size and speed
Each variant of each marker has a bitmap, with one bit for each accession. A bitmap page covers
32,768 accessions, and each variant takes at least one. So a million accessions at 20 markers with
three variants each take 16 MB, but 400 accessions at 50,000 such markers take about 600 MB. On a
four-core machine, those 20 million results load in 3 and 6 seconds, with about 330 MB of memory. A
short search or a small correction then takes under 0.1 s. A preview takes about as long as its
load, and about 550 MB if most of those calls would change.

A load, a preview or a search holds all of a marker's bitmaps in memory, and goes through them for
each result or comparison. A million results with 1,000 variants at one marker load in under 3
seconds if the batch is in the store's order, which is the order in which a search lists accessions.
Shuffled, they take 6 to 15 seconds. And 80,000 results that all differ take up to 23 seconds and
450 MB.

## How it's stored
A store is one file of 4,096-byte pages, each of which has a checksum. Pages 0 and 1 are copies of
the header, which leads to a catalog of every bitmap's pages. A batch writes the pages that it
changes, and a new catalog, to free pages. It syncs them, and then writes and syncs each copy of the
header in turn, with the next generation number. That's a commit. The newest whole copy counts, so
there's no log to replay. To recover, the next load or deletion writes both copies again, and cuts
off the unused pages at the end, which gives back the space that an unfinished batch took.
src/layout.stet has the format, src/pager.stet the protocol, and src/waiting.stet the locks.

## What's proved
Stet's compiler proves the rules below for every input. The proofs suppose that the disk gives back
what was written. Each is about a single command, once its batch or query has been parsed. They
don't show that the next command finds what this one saved, that a store is safe from crashes as a
whole, or that a command only fails for a good reason. Those are only tested.

Run `stet prove --thorough` for the proofs, and `stet test --thorough --scripts` for the tests.

**Searching**
- A search lists exactly the accessions that aren't deleted and for which the stored calls make the
  query true, by three-valued logic, at any depth. Each of them satisfies the query whatever its
  missing calls and unread alleles turn out to be, whichever version stored them.
- The order of a call's alleles never changes what `has` finds, unless one order spells `N/A`, `n/a`
  or `#N/A`. Splitting a call and matching an allele are only tested.
- A search never writes.

**Loading and deleting**
- A load sets each call to the batch's last result for that accession and marker, and leaves every
  other call as it was. With `--keep-known`, it's the last whole result. This supposes that no two
  accessions have the same name, and a load is proved to keep that so.
- With `--keep-known`, each stored call stays as it is, or gives way to a whole one.
- A load adds the accessions that are new, and refuses a batch that names a deleted one. It never
  renames or deletes an accession, or brings one back.
- A deletion removes just the accessions that it names. It's refused if one was never loaded.
- The names, deletions and calls that a commit is given are those that its catalog leads to, and
  they read back from their pages as they were written. The catalog and the header decode as they
  were encoded.

**Previewing**
- A preview changes no file, and opens none to write.
- When it calls a result added, confirmed, changed, blanked, kept or still missing, that's what a
  load would do to the stored call. That it counts each one once, under the right accession, is only
  tested.

**Committing**
- Apart from the header, no command overwrites or cuts off a page of the catalog that it read, or a
  page that this catalog leads to.
- Neither a commit nor recovery writes a copy of the header until its own earlier writes have been
  synced. A commit's header is newer than each whole copy that the command found.
- Recovery only writes headers that lead to the state that it read. It mends the spare copy before
  it touches the one in use. A spare that's torn or out of date first gets an older generation, so
  that it can't pass for the good copy before it has been synced.
- A command commits at most once, and only reports `saved` after its commit has synced both copies.
- A command locks the store before it reads a page, and takes an exclusive lock before it changes
  one.

**A damaged header**
- If a command finds a damaged copy of the header, it reads no further, changes nothing and prints
  no answer until it has written the warning.

## What's only tested
- The whole command is compared with a slow model. Tests also cover parsing batches and queries,
  reading each line as its own result, deciding which results count as missing, refusing joined and
  cut-off batches, dropping the spaces around names, printing, and the counts that commands report.
- Tests check that `has` splits a call just at `/`, that it matches an allele in full and in the
  same case, and that no other allele is taken for an unread one. They also check the warning for a
  variant or an allele that no call has.
- A preview's totals, new names and variants, `differs` lines and list are only tested. So are
  putting calls back with the list, refusing what a load refuses, and which deleted accessions a
  refusal names, in which order.
- Tests check that a damaged copy of the header doesn't pass for a whole one. They also check that
  its warning comes just once, changes no output or exit code, and isn't given for a copy that's
  mended or only older.
- A few lines pass a command's options and its change from one proved step to the next, and are only
  tested. So is the step from a commit's header to its new catalog, which the next command reads.
- Simulations check that the rules for committing add up to crash safety. They give the whole
  command a kill, a power cut and a disk error at each write and sync, and a second during recovery,
  on a store in which the names, the catalog and each bitmap take several pages. The pager alone
  gets runs of up to six faults, on a new store, a used one and one from before headers had a
  generation.
- Two scripts check that the real program survives a kill. One kills it at random, and fails unless
  ten kills fall inside a commit. The other kills a load, and then the next, before each write and
  sync. That one is skipped without `strace`.
- Tests check that damage to a page, or any one write that the disk loses, is reported or changes no
  answer, and that `check` reads every page in use.
- Tests check that commands which run at the same time take turns, in the order that they came. So
  later searches can't keep a load or a deletion waiting, and killing one that's waiting holds up no
  other.
