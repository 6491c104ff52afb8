// The calls at one marker, as a bitmap for each variant.
import ./bitmap { Bitmap }
import ./calls { reading_of }

// An accession that's in none of the bitmaps has a missing call, or was never tested. But an
// earlier version stored some missing calls, like ?/?, as variants, and its stores still have
// those.
pub data Column { variants: Map<Text, Bitmap> = Map() }

// The columns of the markers that a query names.
pub type Columns = Map<Text, Column>

pub spec fn Column.has(self, accession: Size, variant: Text) -> Bool {
  @variants.get(variant) is some(carriers) and carriers.has(accession)
}

pub spec fn Column.has_no_missing_variant(self) -> Bool {
  every variant, _ in @variants { reading_of(variant) is not :missing }
}

// Drops the missing calls that an earlier version stored as variants.
pub fn Column.drop_missing_variants(edit self) {
  claim @has_no_missing_variant()

  @variants.retain((variant, _) => reading_of(variant) is not :missing)
}

// Returns none if the accession's call is missing.
pub fn Column.call_of(self, accession: Size) -> Str? {
  proved require @has_no_missing_variant()
  claim if result is some(call) {
    @has(accession, call)
  } else {
    every variant: Text { not @has(accession, variant) }
  }

  for variant, carriers in @variants {
    if carriers.has(accession) { return variant }
  }

  none
}

// Replaces the accession's call. A `call` of none is a missing one.
pub fn Column.record(edit self, accession: Size, call: Str?) {
  // The accession has the variant that was called, and no other.
  claim every variant: Text {
    @has(accession, variant) == (call is some(called) and called == variant)
  }

  // No other accession's call changes.
  claim every other: Size, variant: Text {
    if other != accession { @has(other, variant) == (old self).has(other, variant) }
  }

  for _, edit carriers in @variants { carriers.remove(accession) }
  if call is some(variant) { @variants.get_or_insert(variant, Bitmap {}).add(accession) }
}
