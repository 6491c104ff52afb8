// Answers a query for 64 accessions at a time. meaning.stet says what the answer has to be.
part no_guessing

import ./bitmap { Bitmap, has_bit }
import ./calls { reading_of }
import ./column { Column, Columns }
import ./meaning { Truth, call_satisfies, is_call_whole, truth, truth_of_call }
import ./query { Comparison, Query, Step }

spec fn are_satisfying(found: Bitmap, column: Column, comparison: Comparison) -> Bool {
  every accession: Size {
    found.has(accession) == call_satisfies(column, comparison, accession)
  }
}

// Returns the accessions whose call satisfies the comparison.
fn satisfying(column: Column, comparison: Comparison) -> Bitmap {
  claim are_satisfying(result, column, comparison)

  var found = Bitmap {}
  for call, carriers in column.variants {
    if comparison.holds_for(call) { found.add_all(carriers) }
  }

  found
}

spec fn are_wholly_read(found: Bitmap, column: Column) -> Bool {
  every accession: Size { found.has(accession) == is_call_whole(column, accession) }
}

// Returns the accessions whose call is neither missing nor half-read.
fn wholly_read(column: Column) -> Bitmap {
  claim are_wholly_read(result, column)

  var found = Bitmap {}
  for call, carriers in column.variants {
    if reading_of(call) is :whole { found.add_all(carriers) }
  }

  found
}

// A marker's column, with the bitmaps that a query needs there and the store doesn't have. They're
// gathered before the search, which would otherwise split each call again for every word. Keep them
// together: a second lookup by marker, for each word, makes a long query take up to half as long
// again.
data Gathered {
  column: read Column,
  wholly_read: Bitmap,
  carriers: Map<Text, Bitmap> = Map(),  // for each allele that the query asks about
}

spec fn Gathered.is_right(self) -> Bool {
  are_wholly_read(@wholly_read, @column) and every comparison: Comparison {
    if comparison.relation is :has and @carriers.get(comparison.name) is some(found) {
      are_satisfying(found, @column, comparison)
    }
  }
}

spec fn Gathered.is_right_for(self, columns: Columns, marker: Text) -> Bool {
  @is_right() and columns.get(marker) is some(column) and identical(@column, column)
}

spec fn Gathered.can_answer(self, comparison: Comparison) -> Bool {
  comparison.relation is :equals or @carriers.has(comparison.name)
}

// What was gathered for each marker, by its name.
type Markers = Map<Text, Gathered>

spec fn are_gathered_from(markers: Markers, columns: Columns) -> Bool {
  every marker: Text {
    if markers.get(marker) is some(gathered) {
      gathered.is_right_for(columns, marker)
    } else {
      not columns.has(marker)
    }
  }
}

spec fn can_answer_all(markers: Markers, steps: [Step]) -> Bool {
  every step in steps {
    if step is :comparison(comparison) and markers.get(comparison.marker) is some(gathered) {
      gathered.can_answer(comparison)
    }
  }
}

fn gather(query: Query, columns: Columns) -> Markers {
  from columns
  claim are_gathered_from(result, columns) and can_answer_all(result, query.steps)

  var markers = Markers()
  for marker, column in columns {
    invariant every name: Text {
      markers.has(name) == (columns.has(name) and not _rest.has(name))
    }

    invariant every name: Text {
      if markers.get(name) is some(done) { done.is_right_for(columns, name) }
    }

    markers[marker] = Gathered { column, wholly_read: wholly_read(column) }
  }

  for at, step in query.steps {
    invariant are_gathered_from(markers, columns) and can_answer_all(markers, query.steps[..at])

    :comparison(comparison) = step else continue
    edit gathered = markers.get(comparison.marker) else continue
    if comparison.relation is :has and not gathered.carriers.has(comparison.name) {
      gathered.carriers[comparison.name] = satisfying(gathered.column, comparison)
    }
  }

  markers
}

// The position of a word in a bitmap.
type WordIndex = Int where 0 <= it < 1 << 50

// The truths of 64 accessions. A bit that's in neither word is unknown. So a negation swaps the
// words, and mustn't flip their bits.
data Truths { yes: u64, no: u64 }

spec fn Truths.says(self, bit: bitmap.Bit, expected: Truth) -> Bool {
  has_bit(@yes, bit) == (expected is :yes) and has_bit(@no, bit) == (expected is :no)
}

fn compare(gathered: Gathered, comparison: Comparison, index: WordIndex) -> Truths {
  proved require gathered.is_right() and gathered.can_answer(comparison)
  claim every bit in 0..64 {
    result.says(bit, truth_of_call(gathered.column, comparison, 64 * index + bit))
  }

  yes = match comparison.relation {
    :equals => gathered.column.variants.get(comparison.name)?.word(index) else 0
    :has => gathered.carriers[comparison.name].word(index)
  }

  Truths { yes, no: gathered.wholly_read.word(index) & ~yes }
}

spec fn are_right(results: [Truths], query: Query, columns: Columns, index: WordIndex) -> Bool {
  every at in 0..results.size, bit in 0..64 {
    results[at].says(bit, truth(query, at, columns, 64 * index + bit))
  }
}

// Evaluates the step that comes after those whose results are `earlier`.
fn evaluate_step(
  query: Query,
  earlier: [Truths],
  columns: Columns,
  markers: Markers,
  index: WordIndex,
) -> Truths {
  proved require earlier.size < query.steps.size and are_right(earlier, query, columns, index)
  proved require are_gathered_from(markers, columns) and can_answer_all(markers, query.steps)
  claim every bit in 0..64 {
    result.says(bit, truth(query, earlier.size, columns, 64 * index + bit))
  }

  match query.steps[earlier.size] {
    :comparison(comparison) => {
      gathered = markers.get(comparison.marker) else return Truths { yes: 0, no: 0 }
      compare(gathered, comparison, index)
    }
    :negation(operand) => Truths { yes: earlier[operand].no, no: earlier[operand].yes }
    :both(left, right) => Truths {
      yes: earlier[left].yes & earlier[right].yes,
      no: earlier[left].no | earlier[right].no,
    }
    :either(left, right) => Truths {
      yes: earlier[left].yes | earlier[right].yes,
      no: earlier[left].no & earlier[right].no,
    }
  }
}

// Returns the truths of the whole query, for the accessions in word `index` of the bitmaps.
fn evaluate(query: Query, columns: Columns, markers: Markers, index: WordIndex) -> Truths {
  proved require are_gathered_from(markers, columns) and can_answer_all(markers, query.steps)
  claim every bit in 0..64 {
    result.says(bit, truth(query, query.steps.size - 1, columns, 64 * index + bit))
  }

  var results = List<Truths>()
  results.reserve(query.steps.size)
  for at in 0..query.steps.size {
    invariant results.size == at

    // A step's operands come before it, so they're already right.
    invariant are_right(results, query, columns, index)

    results.push(evaluate_step(query, results, columns, markers, index))
  }

  results[results.size - 1]
}

// Returns the accessions in `live` that are known to satisfy the query.
pub fn matching(query: Query, columns: Columns, live: Bitmap) -> Bitmap {
  claim every accession: Size {
    result.has(accession)
      == (live.has(accession) and truth(query, query.steps.size - 1, columns, accession) is :yes)
  }

  markers = gather(query, columns)
  var words = List<u64>()
  for index, word in live.words {
    words.push(word & evaluate(query, columns, markers, index).yes)
  }

  Bitmap { words }
}
