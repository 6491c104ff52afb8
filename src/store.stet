// The engine's operations. Each opens the store, takes its lock, and has let go when it returns.
import bytes { Bytes }
import io
import ./batch { Batch, Results }
import ./bitmap { Bitmap }
import ./blob { Blob }
import ./column { Column }
import ./layout { PageNumber }
import ./pager { Damage, Pager, Pages, Transaction, file_has }
import ./query { Query }
import ./roster { Roster }
import ./search { Columns }

// A marker's bitmaps, by variant.
type StoredColumn = Map<Text, Blob>

// The pager's root, which says where everything else is.
data Catalog {
  names: Blob = Blob {},
  live: Blob = Blob {},
  markers: Map<Text, StoredColumn> = Map(),
}

Catalog is Bytes { is_saved = true }

spec fn column_uses_page(column: StoredColumn, number: Int) -> Bool {
  any _, blob in column { blob.uses_page(number) }
}

// Naming every field makes a new one an error here, until it's clear whether it has pages.
spec fn Catalog.uses_page(self, number: Int) -> Bool {
  Catalog { names, live, markers } = self
  names.uses_page(number)
    or live.uses_page(number)
    or any _, column in markers { column_uses_page(column, number) }
}

// Any page that this left out would be reused.
fn Catalog.page_numbers(self) -> List<PageNumber> {
  claim every number: PageNumber {
    if @uses_page(number) { result.has(number) }
  }

  var numbers = @names.page_numbers() + @live.page_numbers()
  for _, column in @markers {
    invariant every number: PageNumber {
      if @names.uses_page(number) or @live.uses_page(number) { numbers.has(number) }
    }

    invariant every marker, done in @markers, number: PageNumber {
      if not _rest.has(marker) and column_uses_page(done, number) { numbers.has(number) }
    }

    numbers.append(column_page_numbers(column))
  }

  numbers
}

fn column_page_numbers(column: StoredColumn) -> List<PageNumber> {
  claim every number: PageNumber {
    if column_uses_page(column, number) { result.has(number) }
  }

  var numbers = List<PageNumber>()
  for _, blob in column {
    invariant every variant, done in column, number: PageNumber {
      if not _rest.has(variant) and done.uses_page(number) { numbers.has(number) }
    }

    numbers.append(blob.page_numbers())
  }

  numbers
}

pub proof fn a_catalog_reads_back() {
  claim every catalog: Catalog { bytes.try_decode<Catalog>(bytes.encode(catalog)) == catalog }
}

fn read_catalog(saved: Pager) -> Catalog {
  if saved.root.is_empty() { return Catalog {} }
  bytes.try_decode<Catalog>(saved.root) else fail Damage.contents
}

// The accession's bit in a stored bitmap, in a file that has these pages.
spec fn has_stored_bit(blob: Blob, pages: Pages, accession: Size) -> Bool {
  ((blob.byte(pages, accession / 8) >> (accession % 8)) & 1) == 1
}

spec fn stores_bitmap(blob: Blob, pages: Pages, bits: Bitmap) -> Bool {
  every accession: Size {
    has_stored_bit(blob, pages, accession) == bits.has(accession)
  }
}

spec fn has_stored_call(
  stored: StoredColumn,
  pages: Pages,
  accession: Size,
  variant: Text,
) -> Bool {
  stored.get(variant) is some(blob) and has_stored_bit(blob, pages, accession)
}

spec fn stores_column(stored: StoredColumn, pages: Pages, column: Column) -> Bool {
  every accession: Size, variant: Text {
    has_stored_call(stored, pages, accession, variant) == column.has(accession, variant)
  }
}

spec fn Catalog.has_call(self, pages: Pages, accession: Size, marker: Text, variant: Text) -> Bool {
  @markers.get(marker) is some(stored) and has_stored_call(stored, pages, accession, variant)
}

spec fn Catalog.stores_roster(self, pages: Pages, roster: Roster) -> Bool {
  @names.stores(pages, roster.names) and stores_bitmap(@live, pages, roster.live)
}

fn read_bitmap(saved: Pager, blob: Blob) -> Bitmap {
  claim every pages: Pages {
    if succeeds and file_has(pages) { stores_bitmap(blob, pages, result) }
  }

  Bitmap.from_bytes(blob.read(saved)) else fail Damage.contents
}

fn write_bitmap(bits: Bitmap, previous: Blob, edit transaction: Transaction) -> Blob {
  claim every pages: Pages {
    if succeeds and file_has(pages) { stores_bitmap(result, pages, bits) }
  }

  previous.rewritten(bits.to_bytes(), edit transaction)
}

fn read_roster(saved: Pager, catalog: Catalog) -> Roster {
  claim every pages: Pages {
    if succeeds and file_has(pages) { catalog.stores_roster(pages, result) }
  }

  names = catalog.names.read(saved).into_text() else fail Damage.contents
  if not names.is_empty() and not names.ends_with("\n") { fail Damage.contents }
  Roster(names, read_bitmap(saved, catalog.live))
}

fn write_roster(edit catalog: Catalog, roster: Roster, edit transaction: Transaction) {
  claim every pages: Pages {
    if succeeds and file_has(pages) { catalog.stores_roster(pages, roster) }
  }

  claim identical(catalog.markers, old catalog.markers)

  catalog.names = catalog.names.rewritten(roster.names, edit transaction)
  catalog.live = write_bitmap(roster.live, catalog.live, edit transaction)
}

fn read_column(saved: Pager, stored: StoredColumn) -> Column {
  claim every pages: Pages {
    if succeeds and file_has(pages) { stores_column(stored, pages, result) }
  }

  var column = Column {}
  for variant, blob in stored {
    invariant every name: Text {
      column.variants.has(name) == (stored.has(name) and not _rest.has(name))
    }

    invariant every pages: Pages, name: Text {
      if file_has(pages)
          and column.variants.get(name) is some(bits)
          and stored.get(name) is some(done) {
        stores_bitmap(done, pages, bits)
      }
    }

    column.variants[variant] = read_bitmap(saved, blob)
  }

  column
}

// Neither the catalog that was read nor the chain that it was read from has this page.
pub spec fn is_unused(number: Int) -> Bool {
  (any pager.open_to_write returned saved { not saved.root_uses_page(number) })
    and (any read_catalog returned catalog { not catalog.uses_page(number) })
}

// Makes one atomic change to the store, which is durable if this returns.
fn change<E>(path: Path, work: fn(edit Catalog, edit Roster, edit Transaction) fails E) {
  saved = pager.open_to_write(path)
  var catalog = read_catalog(saved)
  var roster = read_roster(saved, catalog)
  var transaction = saved.begin(catalog.page_numbers())
  work(edit catalog, edit roster, edit transaction)
  write_roster(edit catalog, roster, edit transaction)
  transaction.commit(bytes.encode(catalog))
}

// Saves the whole batch or none of it.
pub fn load(path: Path, batch: Batch) {
  change(path, (edit catalog, edit roster, edit transaction) => {
    add_batch(batch, edit catalog, edit roster, edit transaction)
  })
}

fn add_batch(
  batch: Batch,
  edit catalog: Catalog,
  edit roster: Roster,
  edit transaction: Transaction,
) {
  // Every stored call is the batch's last for that name and marker, or else is as it was.
  claim every pages: Pages {
    if succeeds and file_has(pages) and (old roster).has_distinct_names() {
      every accession, name in roster.named(), marker: Text, variant: Text {
        catalog.has_call(pages, accession, marker, variant) == batch.leaves_with(
          batch.accessions.list.find_where(listed => listed == name),
          marker,
          variant,
          had: (old catalog).has_call(pages, accession, marker, variant),
        )
      }
    }
  }

  // Each of the batch's accessions can then be found, and no other is deleted or comes back.
  claim if succeeds {
    every listed in batch.accessions.list {
      any accession, name in roster.named() { name == listed and roster.live.has(accession) }
    }
  }

  claim every accession, name in (old roster).named() {
    accession < roster.size
      and roster.named()[accession] == name
      and roster.live.has(accession) == (old roster).live.has(accession)
  }

  // No call is left for an accession that's enrolled later to inherit.
  claim every pages: Pages, accession: Size, marker: Text, variant: Text {
    if succeeds and file_has(pages) and accession >= roster.size {
      catalog.has_call(pages, accession, marker, variant)
        == (old catalog).has_call(pages, accession, marker, variant)
    }
  }

  numbers = roster.enroll(batch.accessions)
  prove if (old roster).has_distinct_names() {
    every accession, name in roster.named() {
      numbers.find(accession) == batch.accessions.list.find_where(listed => listed == name)
    }
  }

  add_calls(batch, numbers, edit catalog, edit transaction)
}

spec fn are_distinct(numbers: [Size]) -> Bool {
  every later in 0..numbers.size, earlier in 0..later { numbers[earlier] != numbers[later] }
}

// `numbers` has the store's number for each of the batch's accessions. Only one marker's bitmaps
// are in memory at a time.
fn add_calls(batch: Batch, numbers: [Size], edit catalog: Catalog, edit transaction: Transaction) {
  proved require are_distinct(numbers)
  claim every pages: Pages, accession: Size, marker: Text, variant: Text {
    if succeeds and file_has(pages) {
      had = (old catalog).has_call(pages, accession, marker, variant)
      catalog.has_call(pages, accession, marker, variant)
        == batch.leaves_with(numbers.find(accession), marker, variant, had)
    }
  }

  for marker, results in batch.markers {
    invariant every pages: Pages, accession: Size, name: Text, variant: Text {
      if file_has(pages) {
        had = (old catalog).has_call(pages, accession, name, variant)
        catalog.has_call(pages, accession, name, variant)
          == if _rest.has(name) {
            had
          } else {
            batch.leaves_with(numbers.find(accession), name, variant, had)
          }
      }
    }

    edit stored = catalog.markers.get_or_insert(marker, Map())
    stored = updated_column(stored, results, numbers, edit transaction)
  }
}

fn updated_column(
  stored: StoredColumn,
  results: Results,
  numbers: [Size],
  edit transaction: Transaction,
) -> StoredColumn {
  proved require are_distinct(numbers)
  claim every pages: Pages, accession: Size, variant: Text {
    if succeeds and file_has(pages) {
      had = has_stored_call(stored, pages, accession, variant)
      has_stored_call(result, pages, accession, variant)
        == results.leave_with(numbers.find(accession), variant, had)
    }
  }

  var column = read_column(transaction.saved, stored)
  record_results(edit column, results, numbers)
  write_column(column, stored, edit transaction)
}

fn record_results(edit column: Column, results: Results, numbers: [Size]) {
  proved require are_distinct(numbers)
  claim every accession: Size, variant: Text {
    column.has(accession, variant)
      == results.leave_with(numbers.find(accession), variant, (old column).has(accession, variant))
  }

  for done, row in results.rows {
    invariant every accession: Size, variant: Text {
      column.has(accession, variant) == results.first_leave_with(
        done,
        numbers.find(accession),
        variant,
        (old column).has(accession, variant),
      )
    }

    call: Str? = if row.call is some(variant) { results.variants.list[variant] } else { none }
    column.record(numbers[row.accession], call)
  }
}

// A variant is dropped once every call of it has been corrected.
fn write_column(
  column: Column,
  previous: StoredColumn,
  edit transaction: Transaction,
) -> StoredColumn {
  claim every pages: Pages {
    if succeeds and file_has(pages) { stores_column(result, pages, column) }
  }

  var stored = StoredColumn()
  for variant, carriers in column.variants {
    invariant every name: Text {
      stored.has(name)
        == (column.variants.get(name) is some(bits) and not bits.is_empty() and not _rest.has(name))
    }

    invariant every pages: Pages, name: Text {
      if file_has(pages)
          and column.variants.get(name) is some(bits)
          and stored.get(name) is some(done) {
        stores_bitmap(done, pages, bits)
      }
    }

    if carriers.is_empty() { continue }
    stored[variant] = write_bitmap(carriers, previous.get(variant) else Blob {}, edit transaction)
  }

  stored
}

// Deletes all of the accessions or none, and returns how many weren't deleted already.
pub fn delete(path: Path, names: [Text]) -> Size {
  var count: Size = 0
  change(path, (edit _catalog, edit roster, edit _transaction) => { count = roster.delete(names) })
  count
}

pub data UnknownMarker { name: Text }

pub data Found {
  names: Text,                // the accessions that are known to satisfy the query, one to a line
  unseen: Set<(Text, Text)>,  // each marker and variant in the query that no call has
}

pub fn find(path: Path, query: Query) -> Found {
  claim never uses files except [files.read, io.File.lock]

  // The query is answered from the calls and the live bitmap that the file has.
  claim before search.matching(asked, columns, live) {
    asked == query and any read_catalog returned catalog {
      every pages: Pages {
        if file_has(pages) {
          stores_bitmap(catalog.live, pages, live) and catalog.stores_columns(pages, query, columns)
        }
      }
    }
  }

  // What's listed is that answer, by the names that the file has.
  claim if succeeds {
    any search.matching returned matches {
      any read_roster returned roster { result.names == roster.names_of(matches) }
    }
  }

  saved = pager.open(path)
  catalog = read_catalog(saved)
  columns = read_columns(saved, catalog, query)
  roster = read_roster(saved, catalog)
  Found {
    names: roster.names_of(search.matching(query, columns, roster.live)),
    unseen: unseen_variants(query, columns),
  }
}

// `columns` has the stored calls of each marker that the query names.
spec fn Catalog.stores_columns(self, pages: Pages, query: Query, columns: Columns) -> Bool {
  every step in query.steps {
    if step is :has(marker, _) {
      @markers.get(marker) is some(stored)
        and columns.get(marker) is some(column)
        and stores_column(stored, pages, column)
    }
  }
}

fn read_columns(saved: Pager, catalog: Catalog, query: Query) -> Columns {
  claim every pages: Pages {
    if succeeds and file_has(pages) { catalog.stores_columns(pages, query, result) }
  }

  var columns = Columns()
  for at, step in query.steps {
    invariant every done in query.steps[..at] {
      if done is :has(marker, _) { columns.has(marker) }
    }

    invariant every pages: Pages, marker: Text {
      if file_has(pages) and columns.get(marker) is some(column) {
        catalog.markers.get(marker) is some(stored) and stores_column(stored, pages, column)
      }
    }

    :has(marker, _) = step else continue
    stored = catalog.markers.get(marker) else fail UnknownMarker { name: marker }
    if not columns.has(marker) { columns[marker] = read_column(saved, stored) }
  }

  columns
}

fn unseen_variants(query: Query, columns: Columns) -> Set<(Text, Text)> {
  var unseen = Set<(Text, Text)>()
  for step in query.steps {
    :has(marker, variant) = step else continue
    if not columns[marker].variants.has(variant) { _ = unseen.add((marker, variant)) }
  }

  unseen
}

pub data Summary { accessions: Int, deleted: Int, markers: Int }

// Reads every page that's in use, and fails if any is damaged.
pub fn check(path: Path) -> Summary {
  saved = pager.open(path)
  catalog = read_catalog(saved)
  for _, stored in catalog.markers { _ = read_column(saved, stored) }
  roster = read_roster(saved, catalog)
  accessions = roster.live.count()
  Summary { accessions, deleted: roster.size - accessions, markers: catalog.markers.size }
}
