type Variant = a | c | g
type Accession = Int where 62 <= it <= 65  // These are on both sides of a word's end.

test "a column has each accession's latest call" (calls: List<(Accession, Variant?)>) {
  var column = Column {}, latest = Map<Int, Variant?>()
  for (accession, call) in calls {
    column.record(accession, call?.name)
    latest[accession] = call
  }

  for accession in 60..70 {
    for variant in Variant.all {
      is_stored = column.variants.get(variant.name) is some(carriers) and carriers.has(accession)
      expect is_stored == (latest.get(accession) is some(call) and call == variant)
    }
  }
}
