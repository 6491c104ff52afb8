# seedbits

A crash-safe storage engine for a seed bank's genetic marker calls. It keeps a paged bitmap for each
variant of each marker, and answers Boolean searches in which a missing call stays unknown.

A store belongs on a local disk under Linux. Elsewhere, as on a Mac or a network disk, a load might
wait for ever.

Build it with `stet build -o seedbits`.

```console
$ printf 'accession,marker,call\nPI1,m1,A\nPI2,m1,T\nPI3,m1,\nPI3,m2,G\n' > lab.csv
$ ./seedbits init bank.db
$ ./seedbits load bank.db lab.csv
saved: 4 results for 3 accessions
$ ./seedbits search bank.db 'not m1=A'
PI2
$ printf 'accession,marker,call\nPI1,m1,C\n' | ./seedbits load bank.db -
saved: 1 result for 1 accession
$ ./seedbits delete bank.db PI2
saved: 1 accession deleted
$ ./seedbits search bank.db 'm1!=T or m2=G'
PI1
PI3
$ ./seedbits check bank.db
ok: 2 accessions, 1 deleted, 2 markers
```

**A batch** is CSV with the columns `accession`, `marker` and `call`. A later result replaces an
earlier one, which is how to correct it. A batch with a second header row is refused, so load each
lab file by itself, and don't join them. No cell may have a line break in it, not even a heading or
a note in a column that's ignored, since that can't be told from ditto marks (`"`) in two rows. The
message gives the line where the cell begins.

**A call** lists its alleles, separated by `/`. An allele that's blank, `?`, `NA` or `.` is unread.
A call with only unread alleles, like `?` or `./.`, is missing. One with both kinds, like `A/?`, is
half-read. Exactly `N/A`, `n/a` and `#N/A` are always missing too. They aren't lists of alleles, so
the rule that their order doesn't matter to `has` doesn't cover them, and `A/N` is an ordinary call.

If your lab writes something else for a missing call, pass it as in `--missing=--`, or it will be
taken for a variant. That option matches only whole calls, so with `--missing=0`, the calls `A/0`
and `0/0` are still ordinary ones, and count as known to lack T.

A batch that's given as `-`, or isn't an ordinary file, like `<(sender)` or a piped `/dev/stdin`, is
refused unless its last line ends with a line break, since its sender may have died partway. An
ordinary file that's given by its name needs none, as some spreadsheets write none. So a cut at the
end of a line, or anywhere in such a file, can't be seen, and what's there is saved.

**A retest can fail.** With `load --keep-known`, a half-read result counts as a missing one, and a
missing result replaces nothing. The batch's last known result for an accession and a marker counts,
and if there's none, the stored call stays. Otherwise, a half-read result is stored and previewed
like any variant.

**A preview** takes the same batch and options as a load, and says what that load would do. It
refuses what the load would, and never changes the store, which may be read-only.

```console
$ printf 'accession,marker,call\nPI1,m1,--\nPI3,m2,NA\nPI4,m2,G\n' > retest.csv
$ ./seedbits preview bank.db retest.csv
would save: 3 results for 3 accessions
new: 1 accession, 0 markers
calls: 1 added, 0 confirmed, 1 changed, 1 blanked, 0 kept, 0 still missing
new variant at 1 marker: --
differs at 1 of 1 marker: PI1
```

`calls:` counts each pair of accession and marker once, by the result that counts.

| Stored call | Known result | Missing result |
|-|-|-|
| missing or untested | added | still missing |
| known | confirmed if equal, else changed | blanked, or kept with `--keep-known` |

A `new variant` is one that no accession has at that marker now, so it can show a lab's word for
missing, as it does here. `differs` gives an accession's changed calls, out of its changed and
confirmed ones. Those with the most come first, so look there for swapped samples.

**To be able to put calls back,** save `preview --list` before the load, with the load's options. It
prints each call that would be changed or blanked, as CSV that's a batch itself.

```console
$ ./seedbits preview bank.db retest.csv --list > undo.csv
$ cat undo.csv
accession,marker,call,becomes
PI1,m1,C,--
PI3,m2,G,
$ ./seedbits load bank.db retest.csv
saved: 3 results for 3 accessions
$ ./seedbits load bank.db undo.csv
saved: 2 results for 2 accessions
$ ./seedbits search bank.db 'm1=C or m2=G'
PI1
PI3
PI4
```

What the batch added stays: its new accessions, markers and calls, like PI4's here. Load the list
without `--missing` or `--keep-known`, since every call in it was stored as a variant, and some may
be half-read.

**A query** combines `marker=variant`, `marker!=variant` and `marker has allele` with `not`, `and`
and `or`, which bind in that order, and with parentheses to any depth. Put a name in double quotes
if it has a space or one of `()=!"`, or is `not`, and double any quote inside it. A search lists the
accessions for which the query is known to be true, by SQL's three-valued logic.

**To find the carriers of an allele,** use `has`. Spaces around an allele don't count. It matches
whole and in the same case, so `152/158` doesn't have `15`. To `=`, `!=` and a preview, a call is
one name, so `152/158` differs from `158/152`.

```console
$ printf 'accession,marker,call\nPI1,ssr,152/158\nPI3,ssr,160/152\nPI4,ssr,158\nPI5,ssr,\n' > ssr.csv
$ ./seedbits load bank.db ssr.csv
saved: 4 results for 4 accessions
$ ./seedbits search bank.db 'ssr has 152'
PI1
PI3
$ ./seedbits search bank.db 'ssr has 158 and ssr has 152'
PI1
$ ./seedbits search bank.db 'not ssr has 152'
PI4
```

PI5's call is missing, so it isn't known to lack 152. Nor would a half-read `158/?` be. For that,
`has 158` is true, any other `has` is unknown, and so are `=` and `!=`. A query that names an unread
allele, or a missing or half-read call, is refused.

**Commands take turns** with a store, in the order that they came. Searches, previews and checks run
side by side, write nothing, and work on a read-only store. A load or a deletion has the store
alone. It waits only for the commands that came before it, and later ones wait for it. A command
that has waited for 10 seconds says that others are using the store, and goes on waiting.

**The exit code** is 1 for a request that's refused and changes nothing, 2 for a wrong command line,
and 3 if a file or standard output can't be read or written, or the store is damaged. It's 141 if
the output's reader goes away, as after `| head`, 102 if memory runs out, and 101 for a bug. A load
or a deletion that doesn't print `saved` is whole or absent, and is safe to run again. If it's only
that line that can't be written, the message says that the change was saved.

**If one copy of the store's header is damaged,** `search`, `preview`, `check`, `load` and `delete`
print this on standard error, and carry on from the other copy:

    seedbits: warning: one copy of the header is damaged, so the last change may be absent

A power cut can also cause the warning. Either way, the file can't show whether a change was lost,
so repeat the last load or deletion. Any load or deletion can mend the copy, even one that's then
refused, and the warnings stop there, but that doesn't bring a lost change back. A command that
can't write the warning exits with 3, and leaves the store alone.

## How it's stored
A store is one file of 4,096-byte pages, each of which has a checksum. Pages 0 and 1 are copies of
the header, which leads to a catalog of every bitmap's pages. A batch writes the pages that it
changes, and a new catalog, to free pages. It syncs them, and then writes and syncs each copy of the
header in turn, with the next generation number. The newest whole copy counts, so there's no log to
replay. To recover, the next writer writes the header again, and cuts off the unused pages at the
end. src/layout.stet has the format, src/pager.stet the protocol, and src/waiting.stet the locks.

A bitmap page covers 32,768 accessions, and each variant takes at least one. So a million accessions
at 20 markers with three variants each take 16 MB, but 400 accessions at 50,000 such markers take
about 600 MB. On a four-core machine, those 20 million results load in 3 and 6 seconds, with about
330 MB of memory. A short search or a small correction then takes under 0.1 s. A preview takes about
as long as its load, and about 550 MB if most of those calls would change.

A load, a preview or a search holds all of a marker's bitmaps in memory, and goes through them for
each result or comparison. A million results with 1,000 variants at one marker load in under 3
seconds. But 80,000 that all differ take up to 23 seconds and 450 MB.

## What's proved
The proofs suppose that the disk gives back what was written. Each is about a single command, once
its batch or query has been parsed. That the next command finds what this one saved is only tested,
and so is crash safety as a whole. So is that a command doesn't fail without good reason.

**Searching**
- A search lists exactly the accessions that aren't deleted and for which the stored calls make the
  query true, by three-valued logic, at any depth. Each of them satisfies the query whatever its
  missing calls and unread alleles turn out to be, whichever version stored them.
- The order of a call's alleles never changes what `has` finds, unless one order spells `N/A`,
  `n/a` or `#N/A`. That `has` splits a call and matches an allele correctly is only tested.
- A search never writes.

**Loading and deleting**
- A load sets each call to the batch's last result for that accession and marker, and leaves every
  other call as it was. With `--keep-known`, it's the last known result. This supposes that no two
  accessions have the same name, and a load is proved to keep that so.
- With `--keep-known`, no known call becomes unknown, even in part. It stays as it is, or gives way
  to one whose alleles were all read.
- A load adds the accessions that are new, and refuses a batch that names a deleted one. It never
  renames or deletes an accession, or brings one back.
- A deletion removes just the accessions that it names. It's refused if one was never loaded.
- The names, deletions and calls that a commit is given are those that its catalog leads to, and
  they read back from their pages as they were written. The catalog and the header decode as they
  were encoded.

**Previewing**
- A preview changes no file, and opens none to write.
- When it calls a result added, confirmed, changed, blanked, kept or still missing, that's what a
  load would do to the stored call. That it counts each one once, under the right accession, is only
  tested.

**Committing**
- Apart from the header, no command overwrites or cuts off a page of the catalog that it read, or a
  page that this catalog leads to.
- Neither a commit nor recovery writes a copy of the header until its own earlier writes have been
  synced. A commit's header is newer than each whole copy that the command found.
- Recovery only writes headers that lead to the state that it read. It mends the spare copy before
  it touches the one in use. A spare that's torn or out of date first gets an older generation, so
  that it can't pass for the good copy before it has been synced.
- A command commits at most once, and only reports `saved` after its commit has synced both copies.
- A command locks the store before it reads a page, and takes an exclusive lock before it changes one.

**A damaged header**
- If a command finds a damaged copy of the header, it reads no further, changes nothing and prints
  no answer until it has written the warning.

## What's only tested
- Parsing batches and queries, reading each line as its own result, refusing joined and cut-off
  batches, dropping the spaces around names, printing, and the counts that commands report. The
  whole command is compared with a slow model.
- That `has` splits a call just at `/`, and matches an allele whole and in the same case, and that
  no other allele is taken for an unread one. Also the warning for a variant or an allele that no
  call has.
- The rest of a preview: its totals, new names and variants, `differs` lines and list, that the list
  puts calls back, and that it refuses what a load does. Also which deleted accessions a refusal
  names, and their order.
- That a damaged copy of the header doesn't pass for a whole one. Also that its warning comes just
  once, changes no output or exit code, and isn't given for a copy that's mended or only older.
- The few lines that pass a command's options and its change from one proved step to the next. Also
  that a commit's header leads to its new catalog, and that the next command reads that catalog back.
- That the rules for committing add up to crash safety. Simulations give the whole command a kill, a
  power cut and a disk error at each write and sync, and a second during recovery, on a store in
  which the names, the catalog and each bitmap take several pages. The pager alone gets runs of up
  to six faults, on a new store, a used one and one from before headers had a generation.
- That the real program survives a kill. One script kills it at random, and fails unless ten kills
  fall inside a commit. Another kills a load, and then the next, before each write and sync. That
  one is skipped without `strace`.
- That damage to a page, or any one write that the disk loses, is reported or changes no answer, and
  that `check` reads every page in use.
- That the lock is held for long enough that commands which run at the same time take turns.
  Also that they do so in the order that they came, so that later searches can't keep a load or a
  deletion waiting, and that killing one that's waiting holds up no other.

Checksums are checked at run time, on every page that's read. They detect damage, but can't repair
it, so keep backups. If the disk loses a commit from both copies of the header, the store can open
as it was before that commit, with no report.
