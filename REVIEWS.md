# Reviews

## 2027-01-06, at c8bd5b8
One bug was found, in speed. No answer broke the rules in README.md or NOTES.md.

### What was tried
All of it was on the built program.
- A separate model of loads, previews, lists, putting calls back and deletions, on 100 stores of up
  to 33,000 accessions, with odd names and 6,168 random searches. It agreed every time.
- Odd CSV (quotes, line endings, encodings, joined files), odd queries and options, and 60,000
  nested parentheses.
- A kill and a disk error at each write and sync of a load, then a kill of the next writer. A killed
  `init`. 120 loads and searches, 16 at a time.
- A store with a flipped bit in each page in turn, cut short, reached through links, replaced while
  a load waited, and written by an early version. Closed and full outputs. A list piped into a load.
- A million accessions with 50,000 markers, a query of 5,000 markers, and deleting 50,000 names.

### Bug: a retest that isn't in the store's order takes minutes to load
- **Input:** a row `PI{i},s{m},{call}` for each `i` below a million and each `m` below 10. The call
  is number `(i + m) % 1000` of 1,000 pairs such as `152/158`. Load that into a new store. Then load
  the same rows with the accessions shuffled.
- **Right answer:** under 30 seconds. README.md says that a million results with 1,000 variants at
  one marker load in under 3, and a lab needn't list samples in the store's order. NOTES.md excuses
  only "many thousands of variants".
- **What it did:** the shuffled load took 116 s. The first took 11 s, and a repeat in order 22 s.
  With one marker, which is README.md's own case, those were 12.6 s, 1.2 s and 2.4 s.

### For the owner to decide
Each of these was seen. They follow the written rules, or no rule covers them, but they could hurt.
1. **Ditto marks in an ignored column lose a result, with no warning.** With PI2 stored as `A`, this
   says `saved: 2 results for 2 accessions`, and `m1!=T` still lists PI2. To CSV, the two marks quote
   one note that has PI2's row in it. Should a cell with a line break be refused, or warned of?

       accession,marker,call,note
       PI0,m1,T,retest
       PI1,m1,T,"
       PI2,m1,T,"

2. **A half-read call counts as lacking an allele,** which is NOTES.md's open question.
   `not m1 has T` lists `A/?`, and even `?/?` and `NA/NA`, though SPEC.md wants only samples known
   to differ. Adding `and not m1 has ?` is refused, so each such call has to be ruled out by `!=`.
3. **A pipe that has a name isn't checked for a cut.** Given as `<(sender)` or `/dev/stdin`, a batch
   that's cut in the middle of `PI2,m1,A/T` is saved, and `not m1 has T` then lists PI2. Named
   batches were excused for spreadsheets' files. Should any pipe be treated as `-` is?
4. **Putting calls back doesn't undo a forgotten `--missing`.** Load `PI3,m1,--` where PI3 had no
   call, and `m1!=A` lists it. It still does after loading the saved `--list`, and after loading the
   batch again with `--missing=-- --keep-known`. Should the list also blank the calls that were added?
5. **An invisible character makes a different name.** With a zero-width space (U+200B) after it, the
   call `A` is listed by `m1!=A`, and a deleted `PI2` loads and seems to turn up again. A byte order
   mark at the start of a later row also makes a second accession. Should those be refused?
6. **A deletion that the header lost stays lost.** These are rule 7's two exceptions. With both copies
   put back, PI2 is listed again and `check` says `ok`. With one put back and the other damaged, even
   a refused `delete bank.db nobody` ends the warnings, and PI2 is still listed.
7. **A deleted accession can silence the warning for a mistyped allele.** If only it has `a`, then
   `not m1 has a` lists every carrier of `A`, with no warning.
8. **`init` on a path that's taken exits with 3.** NOTES.md calls that a refusal, for which README.md
   gives 1. A test expects the 3, which a script could take for a damaged store.

## 2027-01-07, at f037d92
Two bugs were found: a wait that needn't end, and a small slip in a message. No search gave an
answer that breaks the written rules, and no saved batch was lost.

### What was tried
All of it was on the built program, and where the review above didn't look.
- A load or a deletion among searches that keep coming, and copies of the store made during loads.
- A failed, interrupted or empty read, and a failed lock, stat, truncate or close, in each command
  but `init`. A limit on file size at 120 points in a load, and running out of memory.
- Signals while a batch arrives, non-blocking input and output, and a socket that's reset.
- Names that look like options, arguments that aren't UTF-8, and a folder, pipe or device as the
  store. Batches with 50,000 columns, or with an unclosed quote before 20 million rows.
- A store that ages through 3,000 small loads, which stayed small. Damage to two pages at once.
- README.md's figures for time and memory, which held, except that 400 accessions at 50,000 markers
  took 11 s listed by accession, and 4 s listed by marker. On a million accessions with 1,000
  variants, a query of 500 comparisons took 15 s.

### Bug: a load or a deletion waits for as long as searches keep coming
- **Input:** a million accessions, each with one of 1,000 pairs such as `152/210` at marker `s`.
  Three scripts each run `search bank.db 's has 152'` over and over, at 0.2 s a search. Meanwhile,
  load a batch of one row.
- **Right answer:** `saved` within a second or so, once the searches that were running have ended.
  NOTES.md has a load wait to have the store alone, but not behind every search that starts later.
- **What it did:** it was still waiting after 180 s, while some 3,000 later searches ran. It was saved
  0.2 s after the scripts were stopped. A deletion does the same on README.md's million accessions
  at 20 markers. With `m1=A and not m2=T`, it waited 12 s behind three scripts, 16 s behind four,
  and over 200 s behind eight. Its one message advises ending "the run that has it", though no
  search took long, and talks of WASI and of removing a `.saving~` file, which don't apply.

### Bug, minor: a preview and its load can name different damage
- **Input:** load the rows `P1,m2,A` and `P1,m1,A`, in that order, into a new store. Flip a bit in
  each of pages 2 and 3. Then preview that batch, and load it.
- **Right answer:** the same message from both, by rule 10, and since NOTES.md says that a preview
  reports the damage that the load would meet.
- **What it did:** the preview said `page 3 is missing or fails its checksum`, and the load said
  `page 2`. Both exited with 3.

### For the owner to decide
As above, each of these was seen, and breaks no written rule.

9. **`N/A` carries allele A.** `NA` is missing, but `N/A` and a spreadsheet's `#N/A` are known calls
   unless they're given to `--missing`. So `m1 has A` lists those samples as carriers, and
   `not m1 has T` lists them too, with no warning. Should both always be missing?
10. **A backup that's made during loads is usually damaged.** README.md says to keep backups, but not
    how. While small loads kept coming, 38 of 40 copies made by `gzip -c` failed `check`, and nothing
    showed it until then. Should there be a command for it, or advice on making and checking one?
11. **A header copy that the disk can't read stops the store.** With an I/O error on page 0 alone, or
    on page 1 alone, `search`, `check` and `delete` exit with 3, though the other copy is whole. That's
    how a bad sector shows. Should it count as one damaged copy?
12. **A damaged marker can't be loaded again.** After one flipped bit in a bitmap, even the lab file
    with all of that marker's calls fails to load. The message gives a page and not the marker, and
    no command exports the rest. Is a backup, or a new store, meant to be the only way out?
13. **Putting calls back also undoes later corrections.** Save a `--list`, load the retest that changes
    PI1 from `A` to `T`, and then correct PI1 to `C`. Loading the list makes it `A` with no warning,
    though its `becomes` column says `T`. Should a call that has changed since be left, or warned of?
14. **An accent can be written two ways,** which is like 5. With `Maíz 1` deleted, a batch that spells
    it with a combining accent (U+0301) loads, and searches list a name that looks the same.
