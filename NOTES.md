# Notes

## Open questions
- **Can a deleted accession come back?** The spec says that it never turns up, so deletion is
  permanent here, and a batch that has a result for a deleted accession is refused whole. The other
  choices are to skip that row, or to start a new accession under the old name.
- **Does a later missing call replace a known one?** Here it does, since that's the only way for a
  correction to withdraw a wrong call. So a failed retest also makes the call unknown.
- **Is `m=A or not m=A` true of a sample whose call at `m` is missing?** Here it's unknown, as in SQL,
  because missing calls "stay unknown". But `m=A or n=B` finds a sample that's known to have `n=B`,
  whatever happened at `m`.

## Rules that must always hold
1. A search for samples that lack a variant finds only those known to have a different one. A
   missing call stays unknown, however deeply the negations are nested.
2. A search finds every accession whose known calls satisfy it.
3. A deleted accession never turns up.
4. A correction replaces the earlier call, and changes no other call.
5. Whenever the process is killed, even during recovery, each batch is whole or absent.
6. A batch that was reported as saved is still there.
7. A damaged file is reported, and never gives a wrong answer.
