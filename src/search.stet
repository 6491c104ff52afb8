// Answers a query for 64 accessions at a time. meaning.stet says what the answer has to be.
part no_guessing

import ./bitmap { Bitmap, has_bit }
import ./calls { reading_of }
import ./column { Column, Columns }
import ./meaning { Truth, call_satisfies, is_call_whole, truth, truth_of_call }
import ./query { Comparison, Query }

// Returns the accessions whose call satisfies the comparison.
fn satisfying(column: Column, comparison: Comparison) -> Bitmap {
  claim every accession: Size {
    result.has(accession) == call_satisfies(column, comparison, accession)
  }

  var found = Bitmap {}
  for call, carriers in column.variants {
    if comparison.holds_for(call) { found.add_all(carriers) }
  }

  found
}

spec fn are_wholly_read(found: Bitmap, column: Column) -> Bool {
  every accession: Size { found.has(accession) == is_call_whole(column, accession) }
}

// Returns the accessions whose call is neither missing nor half-read.
fn wholly_read(column: Column) -> Bitmap {
  claim are_wholly_read(result, column)

  var found = Bitmap {}
  for call, carriers in column.variants {
    if reading_of(call) is :whole { found.add_all(carriers) }
  }

  found
}

// The bitmaps that a query needs and the store doesn't have. They're gathered before the search,
// which would otherwise split each call again for every word.
data Gathered {
  carriers: Map<Comparison, Bitmap>,  // for each `has`
  wholly_read: List<Bitmap>,          // for each marker, in the order of the columns
}

spec fn has_carriers(
  found: Map<Comparison, Bitmap>,
  column: Column,
  comparison: Comparison,
) -> Bool {
  found.get(comparison) is some(carriers) and every accession: Size {
    carriers.has(accession) == call_satisfies(column, comparison, accession)
  }
}

spec fn has_all_carriers(found: Map<Comparison, Bitmap>, query: Query, columns: Columns) -> Bool {
  every step in query.steps {
    if step is :comparison(comparison)
        and comparison.relation is :has
        and columns.get(comparison.marker) is some(column) {
      has_carriers(found, column, comparison)
    }
  }
}

spec fn Gathered.is_complete(self, query: Query, columns: Columns) -> Bool {
  has_all_carriers(@carriers, query, columns)
    and @wholly_read.size == columns.size
    and every at in 0..columns.size { are_wholly_read(@wholly_read[at], columns.value_at(at)) }
}

fn gather_carriers(query: Query, columns: Columns) -> Map<Comparison, Bitmap> {
  claim has_all_carriers(result, query, columns)

  var found = Map<Comparison, Bitmap>()
  for step in query.steps {
    invariant every asked: Comparison {
      if found.has(asked) and columns.get(asked.marker) is some(calls) {
        has_carriers(found, calls, asked)
      }
    }

    :comparison(comparison) = step else continue
    if comparison.relation is :equals or found.has(comparison) { continue }
    column = columns.get(comparison.marker) else continue
    found[comparison] = satisfying(column, comparison)
  }

  found
}

fn gather(query: Query, columns: Columns) -> Gathered {
  claim result.is_complete(query, columns)

  Gathered {
    carriers: gather_carriers(query, columns),
    wholly_read: List.filled_by(columns.size, at => wholly_read(columns.value_at(at))),
  }
}

// The position of a word in a bitmap.
type WordIndex = Int where 0 <= it < 1 << 50

// The truths of 64 accessions. A bit that's in neither word is unknown. So a negation swaps the
// words, and mustn't flip their bits.
data Truths { yes: u64, no: u64 }

spec fn Truths.says(self, bit: bitmap.Bit, expected: Truth) -> Bool {
  has_bit(@yes, bit) == (expected is :yes) and has_bit(@no, bit) == (expected is :no)
}

fn compare(
  column: Column,
  whole: Bitmap,
  comparison: Comparison,
  gathered: Gathered,
  index: WordIndex,
) -> Truths {
  proved require are_wholly_read(whole, column)
  proved require comparison.relation is :equals
    or has_carriers(gathered.carriers, column, comparison)
  claim every bit in 0..64 {
    result.says(bit, truth_of_call(column, comparison, 64 * index + bit))
  }

  yes = match comparison.relation {
    :equals => column.variants.get(comparison.name)?.word(index) else 0
    :has => gathered.carriers[comparison].word(index)
  }

  Truths { yes, no: whole.word(index) & ~yes }
}

spec fn are_right(results: [Truths], query: Query, columns: Columns, index: WordIndex) -> Bool {
  every at in 0..results.size, bit in 0..64 {
    results[at].says(bit, truth(query, at, columns, 64 * index + bit))
  }
}

// Evaluates the step that comes after those whose results are `earlier`.
fn evaluate_step(
  query: Query,
  earlier: [Truths],
  columns: Columns,
  gathered: Gathered,
  index: WordIndex,
) -> Truths {
  proved require earlier.size < query.steps.size and are_right(earlier, query, columns, index)
  proved require gathered.is_complete(query, columns)
  claim every bit in 0..64 {
    result.says(bit, truth(query, earlier.size, columns, 64 * index + bit))
  }

  match query.steps[earlier.size] {
    :comparison(comparison) => {
      at = columns.position(comparison.marker) else return Truths { yes: 0, no: 0 }
      compare(columns.value_at(at), gathered.wholly_read[at], comparison, gathered, index)
    }
    :negation(operand) => Truths { yes: earlier[operand].no, no: earlier[operand].yes }
    :both(left, right) => Truths {
      yes: earlier[left].yes & earlier[right].yes,
      no: earlier[left].no | earlier[right].no,
    }
    :either(left, right) => Truths {
      yes: earlier[left].yes | earlier[right].yes,
      no: earlier[left].no & earlier[right].no,
    }
  }
}

// Returns the truths of the whole query, for the accessions in word `index` of the bitmaps.
fn evaluate(query: Query, columns: Columns, gathered: Gathered, index: WordIndex) -> Truths {
  proved require gathered.is_complete(query, columns)
  claim every bit in 0..64 {
    result.says(bit, truth(query, query.steps.size - 1, columns, 64 * index + bit))
  }

  var results = List<Truths>()
  for at in 0..query.steps.size {
    invariant results.size == at

    // A step's operands come before it, so they're already right.
    invariant are_right(results, query, columns, index)

    results.push(evaluate_step(query, results, columns, gathered, index))
  }

  results[results.size - 1]
}

// Returns the accessions in `live` that are known to satisfy the query.
pub fn matching(query: Query, columns: Columns, live: Bitmap) -> Bitmap {
  claim every accession: Size {
    result.has(accession)
      == (live.has(accession) and truth(query, query.steps.size - 1, columns, accession) is :yes)
  }

  gathered = gather(query, columns)
  var words = List<u64>()
  for index, word in live.words {
    words.push(word & evaluate(query, columns, gathered, index).yes)
  }

  Bitmap { words }
}
