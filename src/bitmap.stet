// A set of accessions, with one bit for each. An accession's number is the position of its bit.

pub type Bit = Int where 0 <= it < 64

pub inline fn has_bit(word: u64, bit: Bit) -> Bool { ((word >> bit) & 1) == 1 }

inline fn with_bit(word: u64, bit: Bit) -> u64 {
  claim every other in 0..64 {
    has_bit(result, other) == (other == bit or has_bit(word, other))
  }

  word | (u64(1) << bit)
}

inline fn without_bit(word: u64, bit: Bit) -> u64 {
  claim every other in 0..64 {
    has_bit(result, other) == (other != bit and has_bit(word, other))
  }

  word & ~(u64(1) << bit)
}

// Every bit past the last word is 0, so a bitmap needn't grow when other accessions are added.
pub data Bitmap { words: List<u64> = [] }

// Returns the bits of the 64 accessions that start at `64 * index`.
pub fn Bitmap.word(self, index: Size) -> u64 {
  if index < @words.size { @words[index] } else { 0 }
}

pub fn Bitmap.has(self, accession: Size) -> Bool { has_bit(@word(accession / 64), accession % 64) }

pub fn Bitmap.add(edit self, accession: Size) {
  claim every other: Size { @has(other) == (other == accession or (old self).has(other)) }

  index = accession / 64
  @words.grow_to(index + 1, 0)
  @words[index] = with_bit(@words[index], accession % 64)
}

pub fn Bitmap.remove(edit self, accession: Size) {
  claim every other: Size {
    @has(other) == (other != accession and (old self).has(other))
  }

  index = accession / 64
  if index < @words.size { @words[index] = without_bit(@words[index], accession % 64) }
}

pub fn Bitmap.count(self) -> Int { @words.sum(word => Int(word.count_ones())) }

pub fn Bitmap.is_empty(self) -> Bool { @words.all(word => word == 0) }

// Accession n is bit `n % 8` of byte `n / 8`.
pub fn Bitmap.to_bytes(self) -> List<u8> {
  var bytes = List.filled(8 * @words.size, u8(0))
  for index, word in @words { bytes.store_le64(8 * index, word) }
  bytes
}

// Returns none unless the bytes are a whole number of words.
pub fn Bitmap.from_bytes(bytes: [u8]) -> Bitmap? {
  if bytes.size % 8 != 0 { return none }
  Bitmap { words: List.filled_by(bytes.size / 8, index => bytes.load_le64(8 * index)) }
}
