// The engine's operations. Each opens the store, takes its lock, and has let go when it returns.
import io
import system { Disk }
import ./batch { Batch }
import ./column { Columns }
import ./contents { Catalog }
import ./loading
import ./names { name_in }
import ./pager { Pages, Transaction, file_has }
import ./previewing { Preview }
import ./query { Comparison, Query }
import ./roster { Roster }
import ./search

// Neither the catalog that was read nor the chain that it was read from has this page.
pub spec fn is_unused(number: Int) -> Bool {
  (any pager.open_to_write returned saved { not saved.root_uses_page(number) })
    and (any contents.read_catalog returned catalog { not catalog.uses_page(number) })
}

// Makes one atomic change to the store, which is durable if this returns.
fn change<E>(path: Path, work: fn(edit Catalog, edit Roster, edit Transaction) fails E) {
  saved = pager.open_to_write(path)
  var catalog = contents.read_catalog(saved)
  var roster = contents.read_roster(saved, catalog)
  var transaction = saved.begin(catalog.page_numbers())
  work(edit catalog, edit roster, edit transaction)
  contents.commit(catalog, roster, transaction)
}

// Saves the whole batch or none of it.
pub fn load(path: Path, batch: Batch) {
  change(path, (edit catalog, edit roster, edit transaction) => {
    loading.add_batch(batch, edit catalog, edit roster, edit transaction)
  })
}

// Says what `load` would do, and refuses what it would.
pub fn preview(path: Path, batch: Batch) -> Preview {
  claim never uses files except [files.read, io.File.lock, Disk.lock]

  saved = pager.open(path)
  catalog = contents.read_catalog(saved)
  roster = contents.read_roster(saved, catalog)

  // A load stops if the file was cut short, even at a marker that the batch doesn't have.
  saved.check_has_pages(catalog.page_numbers())
  previewing.preview_batch(batch, saved, catalog, roster)
}

// Deletes all of the accessions or none, and returns how many weren't deleted already.
pub fn delete(path: Path, written: [Text]) -> Size {
  names = written.map(text => Text(name_in(text)))
  var count: Size = 0
  change(path, (edit _catalog, edit roster, edit _transaction) => { count = roster.delete(names) })
  count
}

pub data Found {
  names: Text,              // the accessions that are known to satisfy the query, one to a line
  unseen: Set<Comparison>,  // the query's comparisons that hold for no stored call
}

pub fn find(path: Path, query: Query) -> Found {
  claim never uses files except [files.read, io.File.lock, Disk.lock]

  // The query is answered from the calls and the live bitmap that the file has.
  claim before search.matching(asked, columns, live) {
    asked == query and any contents.read_catalog returned catalog {
      every pages: Pages {
        if file_has(pages) {
          contents.stores_bitmap(catalog.live, pages, live)
            and catalog.stores_columns(pages, query, columns)
        }
      }
    }
  }

  // What's listed is that answer, by the names that the file has.
  claim if succeeds {
    any search.matching returned matches {
      any contents.read_roster returned roster { result.names == roster.names_of(matches) }
    }
  }

  saved = pager.open(path)
  catalog = contents.read_catalog(saved)
  columns = contents.read_columns(saved, catalog, query)
  roster = contents.read_roster(saved, catalog)
  Found {
    names: roster.names_of(search.matching(query, columns, roster.live)),
    unseen: unseen_comparisons(query, columns),
  }
}

fn unseen_comparisons(query: Query, columns: Columns) -> Set<Comparison> {
  var unseen = Set<Comparison>()
  for step in query.steps {
    :comparison(comparison) = step else continue
    is_seen = columns[comparison.marker].variants.any((call, _) => comparison.holds_for(call))
    if not is_seen { _ = unseen.add(comparison) }
  }

  unseen
}

pub data Summary { accessions: Int, deleted: Int, markers: Int }

// Reads every page that's in use, and fails if any is damaged.
pub fn check(path: Path) -> Summary {
  saved = pager.open(path)
  catalog = contents.read_catalog(saved)
  for _, stored in catalog.markers { _ = contents.read_column(saved, stored) }
  roster = contents.read_roster(saved, catalog)
  accessions = roster.live.count()
  Summary { accessions, deleted: roster.size - accessions, markers: catalog.markers.size }
}
