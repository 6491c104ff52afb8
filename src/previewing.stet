// Works out what loading a batch would do to a store.
import ./batch { Batch, Results }
import ./bitmap { Bitmap }
import ./calls { reading_of }
import ./column { Column }
import ./contents { Catalog }
import ./pager { Pager, Pages, file_has }
import ./roster { Roster }

// What a load does to one accession's call at one marker.
pub table Effect | label: Str {
  added          | "added"
  confirmed      | "confirmed"
  changed        | "changed"
  blanked        | "blanked"
  kept           | "kept"
  still_missing  | "still missing"
}

// `call` is the result that counts. Each of the two is a variant, whether whole or half-read, or
// else none.
fn effect_of(stored: Str?, call: Str?, keep_known: Bool) -> Effect {
  before = stored else return if call is none { :still_missing } else { :added }
  after = call else return if keep_known { :kept } else { :blanked }
  if after == before { :confirmed } else { :changed }
}

// A stored variant that's changed, or blanked if it becomes none.
pub data Replacement { marker: Text, call: Text, becomes: Text? }

// One of the batch's accessions.
pub data Accession {
  name: Text,
  number: Size,  // the store's number for it, once it's loaded
  changed: Int = 0,
  confirmed: Int = 0,
  replacements: List<u32> = [],  // positions in the preview's, in byte order of their markers
}

pub data Preview {
  accessions: List<Accession>,  // by the batch's numbers for them
  new_accessions: Int,
  new_markers: Int = 0,
  calls: List<Int> = List.filled(Effect.all.size, 0),  // how many have each effect
  new_variants: Map<Text, Int> = Map(),  // how many markers each is new at
  replacements: List<Replacement> = [],  // Each is kept once, however many accessions have it.
}

// Only one marker's bitmaps are in memory at a time.
pub fn preview_batch(batch: Batch, saved: Pager, catalog: Catalog, take roster: Roster) -> Preview {
  // Each marker's results are compared with the calls that the file has for it. An earlier version
  // may have stored a missing one.
  claim before Preview.add_marker(_, _, marker, column, _) {
    every pages: Pages, accession: Size, variant: Text {
      if file_has(pages) {
        column.has(accession, variant)
          == (catalog.has_call(pages, accession, marker, variant)
            and reading_of(variant) is not :missing)
      }
    }
  }

  size_before = roster.size
  numbers = roster.enroll(batch.accessions)
  var preview = Preview {
    accessions: List.filled_by(numbers.size, at => Accession {
      name: batch.accessions.list[at],
      number: numbers[at],
    }),
    new_accessions: roster.size - size_before,
  }

  for marker in batch.markers.keys().sorted() {
    var column = Column {}
    if catalog.markers.get(marker) is some(stored) {
      column = contents.read_column(saved, stored)
      column.drop_missing_variants()
    } else {
      preview.new_markers += 1
    }

    preview.add_marker(batch, marker, column, roster.live)
  }

  preview
}

// Whether this is what loading the batch does to a call in `column`. `accession` is the batch's
// number, and `number` is the store's.
spec fn Effect.is_what_load_does(
  self,
  batch: Batch,
  marker: Text,
  column: Column,
  accession: Int,
  number: Size,
) -> Bool {
  had_variant = any variant: Text { column.has(number, variant) }
  has_variant = any variant: Text {
    batch.leaves_with(accession, marker, variant, column.has(number, variant))
  }

  is_called = any variant: Text { batch.leaves_with(accession, marker, variant, had: false) }
  stays = any variant: Text {
    column.has(number, variant) and batch.leaves_with(accession, marker, variant, had: true)
  }

  is_lost = any variant: Text {
    column.has(number, variant) and not batch.leaves_with(accession, marker, variant, had: true)
  }

  match self {
    :added => not had_variant and has_variant
    :confirmed => stays and is_called
    :changed => is_lost and has_variant
    :blanked => is_lost and not has_variant
    :kept => stays and not is_called
    :still_missing => not had_variant and not has_variant
  }
}

fn Preview.add_marker(edit self, batch: Batch, marker: Text, column: Column, live: Bitmap) {
  proved require column.has_no_missing_variant()
  claim before Preview.add_call(preview, accession, effect) {
    effect.is_what_load_does(batch, marker, column, accession, preview.accessions[accession].number)
  }

  results = batch.markers[marker]
  calls = results.that_count(batch.keep_known)
  var positions = Map<(Text, u32?), u32>()
  for accession, call in calls {
    stored = column.call_of(@accessions[accession].number)
    effect = effect_of(stored, results.variant(call), batch.keep_known)
    @add_call(accession, effect)

    if effect is :changed | :blanked and stored is some(before) {
      position = positions.get_or_insert((before, call), u32(@replacements.size))
      if position == @replacements.size {
        @replacements.push(Replacement { marker, call: before, becomes: results.variant(call) })
      }

      @accessions[accession].replacements.push(position)
    }
  }

  @add_new_variants(results, calls, column, live)
}

fn Preview.add_call(edit self, accession: u32, effect: Effect) {
  @calls[Int(effect)] += 1
  if effect is :changed { @accessions[accession].changed += 1 }
  if effect is :confirmed { @accessions[accession].confirmed += 1 }
}

fn Preview.add_new_variants(
  edit self,
  results: Results,
  calls: Map<u32, u32?>,
  column: Column,
  live: Bitmap,
) {
  // A variant may only be in results that later ones override.
  var is_called = List.filled(results.variants.list.size, false)
  for _, call in calls {
    if call is some(number) { is_called[number] = true }
  }

  for number, variant in results.variants.list {
    is_carried = column.variants.get(variant) is some(carriers) and carriers.overlaps(live)
    if is_called[number] and not is_carried { @new_variants.increment(variant) }
  }
}
