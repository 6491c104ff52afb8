# Reviews

## 2027-01-06, at c8bd5b8
One bug was found, in speed. No answer broke the rules in README.md or NOTES.md.

### What was tried
All of it was on the built program.
- A separate model of loads, previews, lists, putting calls back and deletions, on 100 stores of up
  to 33,000 accessions, with odd names and 6,168 random searches. It agreed every time.
- Odd CSV (quotes, line endings, encodings, joined files), odd queries and options, and 60,000
  nested parentheses.
- A kill and a disk error at each write and sync of a load, then a kill of the next writer. A killed
  `init`. 120 loads and searches, 16 at a time.
- A store with a flipped bit in each page in turn, cut short, reached through links, replaced while
  a load waited, and written by an early version. Closed and full outputs. A list piped into a load.
- A million accessions with 50,000 markers, a query of 5,000 markers, and deleting 50,000 names.

### Bug: a retest that isn't in the store's order takes minutes to load
- **Input:** a row `PI{i},s{m},{call}` for each `i` below a million and each `m` below 10. The call
  is number `(i + m) % 1000` of 1,000 pairs such as `152/158`. Load that into a new store. Then load
  the same rows with the accessions shuffled.
- **Right answer:** under 30 seconds. README.md says that a million results with 1,000 variants at
  one marker load in under 3, and a lab needn't list samples in the store's order. NOTES.md excuses
  only "many thousands of variants".
- **What it did:** the shuffled load took 116 s. The first took 11 s, and a repeat in order 22 s.
  With one marker, which is README.md's own case, those were 12.6 s, 1.2 s and 2.4 s.

### For the owner to decide
Each of these was seen. They follow the written rules, or no rule covers them, but they could hurt.
1. **Ditto marks in an ignored column lose a result, with no warning.** With PI2 stored as `A`, this
   says `saved: 2 results for 2 accessions`, and `m1!=T` still lists PI2. To CSV, the two marks quote
   one note that has PI2's row in it. Should a cell with a line break be refused, or warned of?

       accession,marker,call,note
       PI0,m1,T,retest
       PI1,m1,T,"
       PI2,m1,T,"

2. **A half-read call counts as lacking an allele,** which is NOTES.md's open question.
   `not m1 has T` lists `A/?`, and even `?/?` and `NA/NA`, though SPEC.md wants only samples known
   to differ. Adding `and not m1 has ?` is refused, so each such call has to be ruled out by `!=`.
3. **A pipe that has a name isn't checked for a cut.** Given as `<(sender)` or `/dev/stdin`, a batch
   that's cut in the middle of `PI2,m1,A/T` is saved, and `not m1 has T` then lists PI2. Named
   batches were excused for spreadsheets' files. Should any pipe be treated as `-` is?
4. **Putting calls back doesn't undo a forgotten `--missing`.** Load `PI3,m1,--` where PI3 had no
   call, and `m1!=A` lists it. It still does after loading the saved `--list`, and after loading the
   batch again with `--missing=-- --keep-known`. Should the list also blank the calls that were added?
5. **An invisible character makes a different name.** With a zero-width space (U+200B) after it, the
   call `A` is listed by `m1!=A`, and a deleted `PI2` loads and seems to turn up again. A byte order
   mark at the start of a later row also makes a second accession. Should those be refused?
6. **A deletion that the header lost stays lost.** These are rule 7's two exceptions. With both copies
   put back, PI2 is listed again and `check` says `ok`. With one put back and the other damaged, even
   a refused `delete bank.db nobody` ends the warnings, and PI2 is still listed.
7. **A deleted accession can silence the warning for a mistyped allele.** If only it has `a`, then
   `not m1 has a` lists every carrier of `A`, with no warning.
8. **`init` on a path that's taken exits with 3.** NOTES.md calls that a refusal, for which README.md
   gives 1. A test expects the 3, which a script could take for a damaged store.
