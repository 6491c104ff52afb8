// A set of accessions, with one bit for each. An accession's number is the position of its bit.

pub type Bit = Int where 0 <= it < 64

pub inline fn has_bit(word: u64, bit: Bit) -> Bool { ((word >> bit) & 1) == 1 }

inline fn with_bit(word: u64, bit: Bit) -> u64 {
  claim every other in 0..64 {
    has_bit(result, other) == (other == bit or has_bit(word, other))
  }

  word | (u64(1) << bit)
}

inline fn without_bit(word: u64, bit: Bit) -> u64 {
  claim every other in 0..64 {
    has_bit(result, other) == (other != bit and has_bit(word, other))
  }

  word & ~(u64(1) << bit)
}

// Every bit past the last word is 0, so a bitmap needn't grow when other accessions are added.
pub data Bitmap { words: List<u64> = [] }

// Returns the bits of the 64 accessions that start at `64 * index`.
pub fn Bitmap.word(self, index: Size) -> u64 {
  if index < @words.size { @words[index] } else { 0 }
}

pub fn Bitmap.has(self, accession: Size) -> Bool { has_bit(@word(accession / 64), accession % 64) }

pub fn Bitmap.add(edit self, accession: Size) {
  claim every other: Size { @has(other) == (other == accession or (old self).has(other)) }

  index = accession / 64
  @words.grow_to(index + 1, 0)
  @words[index] = with_bit(@words[index], accession % 64)
}

pub fn Bitmap.add_all(edit self, others: Bitmap) {
  claim every accession: Size {
    @has(accession) == (others.has(accession) or (old self).has(accession))
  }

  @words.grow_to(others.words.size, 0)
  for index, word in others.words { @words[index] |= word }
}

pub fn Bitmap.remove(edit self, accession: Size) {
  claim every other: Size {
    @has(other) == (other != accession and (old self).has(other))
  }

  index = accession / 64
  if index < @words.size { @words[index] = without_bit(@words[index], accession % 64) }
}

pub fn Bitmap.count(self) -> Int { @words.sum(word => Int(word.count_ones())) }

pub fn Bitmap.is_empty(self) -> Bool {
  claim if result {
    every accession: Size { not @has(accession) }
  }

  @words.all(word => word == 0)
}

// Whether any accession is in both.
pub fn Bitmap.overlaps(self, other: Bitmap) -> Bool {
  for index, word in @words {
    if (word & other.word(index)) != 0 { return true }
  }

  false
}

// Accession n is bit `n % 8` of byte `n / 8`.
pub spec fn bytes_have(bytes: [u8], accession: Size) -> Bool {
  accession / 8 < bytes.size and ((bytes[accession / 8] >> (accession % 8)) & 1) == 1
}

pub fn Bitmap.to_bytes(self) -> List<u8> {
  claim result.size == 8 * @words.size
  claim every index, word in @words { result.load_le64(8 * index) == word }
  claim every accession: Size { bytes_have(result, accession) == @has(accession) }

  var bytes = List.filled(8 * @words.size, u8(0))
  for index, word in @words { bytes.store_le64(8 * index, word) }
  proof words_have_the_bits_of_their_bytes(self, bytes)
  bytes
}

// Returns none unless the bytes are a whole number of words.
pub fn Bitmap.from_bytes(bytes: [u8]) -> Bitmap? {
  claim (result is not none) == (bytes.size % 8 == 0)
  claim if result is some(bitmap) {
    every accession: Size { bitmap.has(accession) == bytes_have(bytes, accession) }
  }

  if bytes.size % 8 != 0 { return none }
  bitmap = Bitmap { words: List.filled_by(bytes.size / 8, index => bytes.load_le64(8 * index)) }
  proof words_have_the_bits_of_their_bytes(bitmap, bytes)
  bitmap
}

proof fn words_have_the_bits_of_their_bytes(bitmap: Bitmap, bytes: [u8]) {
  require bytes.size == 8 * bitmap.words.size
  require every index, word in bitmap.words { bytes.load_le64(8 * index) == word }
  claim every accession: Size { bytes_have(bytes, accession) == bitmap.has(accession) } by {
    if accession / 64 < bitmap.words.size {
      loaded_word_has_bytes(bytes, 8 * (accession / 64))
      a_bit_is_in_its_byte(bitmap.words[accession / 64], accession % 64)
    }
  }
}

proof fn a_bit_is_in_its_byte(word: u64, bit: Bit) {
  claim has_bit(word, bit) == (((byte_of(word, bit / 8) >> (bit % 8)) & 1) == 1)
}

pub proof fn a_bitmap_reads_back(bitmap: Bitmap) {
  claim Bitmap.from_bytes(bitmap.to_bytes()) == bitmap
}
