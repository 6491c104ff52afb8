// What a store's pages hold: a catalog, and the names and bitmaps that it leads to.
//
// The claims describe a file by its `Pages`. Each reader and its writer claim the same relation
// between the pages and a value, so what was written is what's read back.
import bytes { Bytes }
import ./bitmap { Bitmap }
import ./blob { Blob }
import ./column { Column, Columns }
import ./layout { PageNumber }
import ./pager { Damage, Pager, Pages, Transaction, file_has }
import ./query { Comparison, Query }
import ./roster { Roster }

// A marker's bitmaps, by variant.
pub type StoredColumn = Map<Text, Blob>

// The pager's root, which says where everything else is.
pub data Catalog {
  names: Blob = Blob {},
  live: Blob = Blob {},
  markers: Map<Text, StoredColumn> = Map(),
}

Catalog is Bytes { is_saved = true }

spec fn column_uses_page(column: StoredColumn, number: Int) -> Bool {
  any _, blob in column { blob.uses_page(number) }
}

// Naming every field makes a new one an error here, until it's clear whether it has pages.
pub spec fn Catalog.uses_page(self, number: Int) -> Bool {
  Catalog { names, live, markers } = self
  names.uses_page(number)
    or live.uses_page(number)
    or any _, column in markers { column_uses_page(column, number) }
}

// Any page that this left out would be reused.
pub fn Catalog.page_numbers(self) -> List<PageNumber> {
  claim every number: PageNumber {
    if @uses_page(number) { result.has(number) }
  }

  var numbers = @names.page_numbers() + @live.page_numbers()
  for _, column in @markers {
    invariant every number: PageNumber {
      if @names.uses_page(number) or @live.uses_page(number) { numbers.has(number) }
    }

    numbers.append(column_page_numbers(column))
  }

  numbers
}

fn column_page_numbers(column: StoredColumn) -> List<PageNumber> {
  claim every number: PageNumber {
    if column_uses_page(column, number) { result.has(number) }
  }

  var numbers = List<PageNumber>()
  for _, blob in column { numbers.append(blob.page_numbers()) }

  numbers
}

pub proof fn a_catalog_reads_back() {
  claim every catalog: Catalog { bytes.try_decode<Catalog>(bytes.encode(catalog)) == catalog }
}

pub fn read_catalog(saved: Pager) -> Catalog {
  if saved.root.is_empty() { return Catalog {} }
  bytes.try_decode<Catalog>(saved.root) else fail Damage.contents
}

// The accession's bit in a stored bitmap, in a file that has these pages.
spec fn has_stored_bit(blob: Blob, pages: Pages, accession: Size) -> Bool {
  ((blob.byte(pages, accession / 8) >> (accession % 8)) & 1) == 1
}

pub spec fn stores_bitmap(blob: Blob, pages: Pages, bits: Bitmap) -> Bool {
  every accession: Size {
    has_stored_bit(blob, pages, accession) == bits.has(accession)
  }
}

pub spec fn has_stored_call(
  stored: StoredColumn,
  pages: Pages,
  accession: Size,
  variant: Text,
) -> Bool {
  stored.get(variant) is some(blob) and has_stored_bit(blob, pages, accession)
}

spec fn stores_column(stored: StoredColumn, pages: Pages, column: Column) -> Bool {
  every accession: Size, variant: Text {
    has_stored_call(stored, pages, accession, variant) == column.has(accession, variant)
  }
}

pub spec fn Catalog.has_call(
  self,
  pages: Pages,
  accession: Size,
  marker: Text,
  variant: Text,
) -> Bool {
  @markers.get(marker) is some(stored) and has_stored_call(stored, pages, accession, variant)
}

spec fn Catalog.stores_roster(self, pages: Pages, roster: Roster) -> Bool {
  @names.stores(pages, roster.names) and stores_bitmap(@live, pages, roster.live)
}

fn read_bitmap(saved: Pager, blob: Blob) -> Bitmap {
  claim every pages: Pages {
    if succeeds and file_has(pages) { stores_bitmap(blob, pages, result) }
  }

  Bitmap.from_bytes(blob.read(saved)) else fail Damage.contents
}

fn write_bitmap(bits: Bitmap, previous: Blob, edit transaction: Transaction) -> Blob {
  claim every pages: Pages {
    if succeeds and file_has(pages) { stores_bitmap(result, pages, bits) }
  }

  previous.rewritten(bits.to_bytes(), edit transaction)
}

pub fn read_roster(saved: Pager, catalog: Catalog) -> Roster {
  claim every pages: Pages {
    if succeeds and file_has(pages) { catalog.stores_roster(pages, result) }
  }

  names = catalog.names.read(saved).into_text() else fail Damage.contents
  if not names.is_empty() and not names.ends_with("\n") { fail Damage.contents }
  Roster(names, read_bitmap(saved, catalog.live))
}

fn write_roster(edit catalog: Catalog, roster: Roster, edit transaction: Transaction) {
  claim every pages: Pages {
    if succeeds and file_has(pages) { catalog.stores_roster(pages, roster) }
  }

  claim identical(catalog.markers, old catalog.markers)

  catalog.names = catalog.names.rewritten(roster.names, edit transaction)
  catalog.live = write_bitmap(roster.live, catalog.live, edit transaction)
}

// Ends the transaction, making this roster and the catalog's calls the store's state.
pub fn commit(take catalog: Catalog, roster: Roster, take transaction: Transaction) {
  claim if succeeds { Transaction.commit returned _ }
  claim before Transaction.commit(_, root) {
    bytes.try_decode<Catalog>(root) is some(committed)
      and committed.markers == (old catalog).markers
      and every pages: Pages {
        if file_has(pages) { committed.stores_roster(pages, roster) }
      }
  }

  write_roster(edit catalog, roster, edit transaction)
  transaction.commit(bytes.encode(catalog))
}

pub fn read_column(saved: Pager, stored: StoredColumn) -> Column {
  claim every pages: Pages {
    if succeeds and file_has(pages) { stores_column(stored, pages, result) }
  }

  var column = Column {}
  for variant, blob in stored {
    invariant every name: Text {
      column.variants.has(name) == (stored.has(name) and not _rest.has(name))
    }

    invariant every pages: Pages, name: Text {
      if file_has(pages)
          and column.variants.get(name) is some(bits)
          and stored.get(name) is some(done) {
        stores_bitmap(done, pages, bits)
      }
    }

    column.variants[variant] = read_bitmap(saved, blob)
  }

  column
}

// A variant is dropped once every call of it has been corrected.
pub fn write_column(
  column: Column,
  previous: StoredColumn,
  edit transaction: Transaction,
) -> StoredColumn {
  claim every pages: Pages {
    if succeeds and file_has(pages) { stores_column(result, pages, column) }
  }

  var stored = StoredColumn()
  for variant, carriers in column.variants {
    invariant every name: Text {
      stored.has(name)
        == (column.variants.get(name) is some(bits) and not bits.is_empty() and not _rest.has(name))
    }

    invariant every pages: Pages, name: Text {
      if file_has(pages)
          and column.variants.get(name) is some(bits)
          and stored.get(name) is some(done) {
        stores_bitmap(done, pages, bits)
      }
    }

    if carriers.is_empty() { continue }
    stored[variant] = write_bitmap(carriers, previous.get(variant) else Blob {}, edit transaction)
  }

  stored
}

pub data UnknownMarker { name: Text }

// `columns` has the stored calls of each marker that the query names.
pub spec fn Catalog.stores_columns(self, pages: Pages, query: Query, columns: Columns) -> Bool {
  every step in query.steps {
    if step is :comparison(Comparison { marker, .. }) {
      @markers.get(marker) is some(stored)
        and columns.get(marker) is some(column)
        and stores_column(stored, pages, column)
    }
  }
}

pub fn read_columns(saved: Pager, catalog: Catalog, query: Query) -> Columns {
  claim every pages: Pages {
    if succeeds and file_has(pages) { catalog.stores_columns(pages, query, result) }
  }

  var columns = Columns()
  for at, step in query.steps {
    invariant every done in query.steps[..at] {
      if done is :comparison(Comparison { marker, .. }) { columns.has(marker) }
    }

    invariant every pages: Pages, marker: Text {
      if file_has(pages) and columns.get(marker) is some(column) {
        catalog.markers.get(marker) is some(stored) and stores_column(stored, pages, column)
      }
    }

    :comparison(Comparison { marker, .. }) = step else continue
    stored = catalog.markers.get(marker) else fail UnknownMarker { name: marker }
    if not columns.has(marker) { columns[marker] = read_column(saved, stored) }
  }

  columns
}
