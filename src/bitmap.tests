type Step = add(u8) | remove(u8)

test "a bitmap agrees with a plain set" (steps: List<Step>) {
  var bitmap = Bitmap {}, model = Set<Int>()
  for step in steps {
    match step {
      :add(accession) => {
        bitmap.add(accession)
        _ = model.add(accession)
      }
      :remove(accession) => {
        bitmap.remove(accession)
        _ = model.swap_remove(accession)
      }
    }
  }

  for accession in 0..300 { expect bitmap.has(accession) == model.has(accession) }
  expect bitmap.count() == model.size
  expect bitmap.is_empty() == model.is_empty()
}

test "a bitmap gains the accessions of a longer or shorter one" (first: Bitmap, second: Bitmap) {
  var both = copy first
  both.add_all(second)
  for accession in 0..=64 * max(first.words.size, second.words.size) {
    expect both.has(accession) == (first.has(accession) or second.has(accession))
  }
}

test "a bitmap reads back from its bytes" (bitmap: Bitmap) {
  expect Bitmap.from_bytes(bitmap.to_bytes()) == bitmap
}

test "the lowest accession is the lowest bit of the first byte" {
  var bitmap = Bitmap {}
  for accession in [0, 9, 63] { bitmap.add(accession) }
  expect bitmap.to_bytes() == [1, 2, 0, 0, 0, 0, 0, 128]
}

expect Bitmap.from_bytes([1, 2, 3]) is none
