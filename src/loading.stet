// Adds a batch's accessions and calls to a store, as part of a transaction.
import ./batch { Batch, Results }
import ./calls { reading_of }
import ./column { Column }
import ./contents { Catalog, StoredColumn, has_stored_call }
import ./pager { Pages, Transaction, file_has }
import ./roster { Roster }

pub fn add_batch(
  batch: Batch,
  edit catalog: Catalog,
  edit roster: Roster,
  edit transaction: Transaction,
) {
  // Every stored call is the result that counts for that name and marker, or else is as it was.
  claim every pages: Pages {
    if succeeds and file_has(pages) and (old roster).has_distinct_names() {
      every accession, name in roster.named(), marker: Text, variant: Text {
        catalog.has_call(pages, accession, marker, variant) == batch.leaves_with(
          batch.accessions.list.find_where(listed => listed == name),
          marker,
          variant,
          had: (old catalog).has_call(pages, accession, marker, variant),
        )
      }
    }
  }

  // With `keep_known`, a stored call stays, or gives way to a whole one.
  claim every pages: Pages, accession: Size, marker: Text, variant: Text {
    if succeeds
        and file_has(pages)
        and batch.keep_known
        and (old catalog).has_call(pages, accession, marker, variant) {
      any left: Text {
        catalog.has_call(pages, accession, marker, left)
          and (left == variant or reading_of(left) is :whole)
      }
    }
  }

  // Each of the batch's accessions can then be found, and no other is deleted or comes back.
  claim if succeeds {
    every listed in batch.accessions.list {
      any accession, name in roster.named() { name == listed and roster.live.has(accession) }
    }
  }

  claim every accession, name in (old roster).named() {
    accession < roster.size
      and roster.named()[accession] == name
      and roster.live.has(accession) == (old roster).live.has(accession)
  }

  // No call is left for an accession that's enrolled later to inherit.
  claim every pages: Pages, accession: Size, marker: Text, variant: Text {
    if succeeds and file_has(pages) and accession >= roster.size {
      catalog.has_call(pages, accession, marker, variant)
        == (old catalog).has_call(pages, accession, marker, variant)
    }
  }

  numbers = roster.enroll(batch.accessions)
  prove if (old roster).has_distinct_names() {
    every accession, name in roster.named() {
      numbers.find(accession) == batch.accessions.list.find_where(listed => listed == name)
    }
  }

  add_calls(batch, numbers, edit catalog, edit transaction)
  prove every pages: Pages, accession: Size, marker: Text, variant: Text {
    if file_has(pages)
        and batch.keep_known
        and (old catalog).has_call(pages, accession, marker, variant) {
      left = batch.variant_left(numbers.find(accession), marker, variant)
      catalog.has_call(pages, accession, marker, left)
        and (left == variant or reading_of(left) is :whole)
    }
  }
}

spec fn are_distinct(numbers: [Size]) -> Bool {
  every later in 0..numbers.size, earlier in 0..later { numbers[earlier] != numbers[later] }
}

// `numbers` has the store's number for each of the batch's accessions. Only one marker's bitmaps
// are in memory at a time.
fn add_calls(batch: Batch, numbers: [Size], edit catalog: Catalog, edit transaction: Transaction) {
  proved require are_distinct(numbers)
  claim every pages: Pages, accession: Size, marker: Text, variant: Text {
    if succeeds and file_has(pages) {
      had = (old catalog).has_call(pages, accession, marker, variant)
      catalog.has_call(pages, accession, marker, variant)
        == batch.leaves_with(numbers.find(accession), marker, variant, had)
    }
  }

  for marker, results in batch.markers {
    invariant every pages: Pages, accession: Size, name: Text, variant: Text {
      if file_has(pages) {
        had = (old catalog).has_call(pages, accession, name, variant)
        catalog.has_call(pages, accession, name, variant)
          == if _rest.has(name) {
            had
          } else {
            batch.leaves_with(numbers.find(accession), name, variant, had)
          }
      }
    }

    edit stored = catalog.markers.get_or_insert(marker, Map())
    stored = updated_column(stored, results, numbers, batch.keep_known, edit transaction)
  }
}

fn updated_column(
  stored: StoredColumn,
  results: Results,
  numbers: [Size],
  keep_known: Bool,
  edit transaction: Transaction,
) -> StoredColumn {
  proved require are_distinct(numbers)
  claim every pages: Pages, accession: Size, variant: Text {
    if succeeds and file_has(pages) {
      had = has_stored_call(stored, pages, accession, variant)
      has_stored_call(result, pages, accession, variant)
        == results.leave_with(numbers.find(accession), variant, had, keep_known)
    }
  }

  var column = contents.read_column(transaction.saved, stored)
  record_results(edit column, results, numbers, keep_known)
  contents.write_column(column, stored, edit transaction)
}

fn record_results(edit column: Column, results: Results, numbers: [Size], keep_known: Bool) {
  proved require are_distinct(numbers)
  claim every accession: Size, variant: Text {
    had = (old column).has(accession, variant)
    column.has(accession, variant)
      == results.leave_with(numbers.find(accession), variant, had, keep_known)
  }

  for done, row in results.rows {
    invariant every accession: Size, variant: Text {
      column.has(accession, variant) == results.first_leave_with(
        done,
        numbers.find(accession),
        variant,
        (old column).has(accession, variant),
        keep_known,
      )
    }

    if keep_known and row.call is none { continue }
    column.record(numbers[row.accession], results.variant(row.call))
  }
}
