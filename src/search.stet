// Answers a query in three-valued logic, for 64 accessions at a time.
import ./bitmap { Bitmap, has_bit }
import ./column { Column }
import ./query { Query, Step }

// The columns of the markers that a query names.
pub type Columns = Map<Text, Column>

// What the calls say about a query, for one accession.
pub type Truth = yes | no | unknown

pub spec fn truth_of_call(column: Column, variant: Text, accession: Size) -> Truth {
  if column.has(accession, variant) { return :yes }
  if any _, carriers in column.variants { carriers.has(accession) } { :no } else { :unknown }
}

// The meaning of the step at `at`, which is Kleene's logic.
pub spec fn truth(query: Query, at: Size, columns: Columns, accession: Size) -> Truth {
  decreases at

  if at >= query.steps.size { return :unknown }
  match query.steps[at] {
    :has(marker, variant) => {
      column = columns.get(marker) else return :unknown
      truth_of_call(column, variant, accession)
    }
    :negation(operand) => match truth(query, operand, columns, accession) {
      :yes => :no
      :no => :yes
      :unknown => :unknown
    }
    :both(left, right) => {
      a = truth(query, left, columns, accession)
      b = truth(query, right, columns, accession)
      if a is :no or b is :no { :no } else if a is :yes and b is :yes { :yes } else { :unknown }
    }
    :either(left, right) => {
      a = truth(query, left, columns, accession)
      b = truth(query, right, columns, accession)
      if a is :yes or b is :yes { :yes } else if a is :no and b is :no { :no } else { :unknown }
    }
  }
}

// The truths of 64 accessions. A bit that's in neither word is unknown. So a negation swaps the
// words, and mustn't flip their bits.
data Truths { yes: u64, no: u64 }

spec fn Truths.says(self, bit: bitmap.Bit, expected: Truth) -> Bool {
  has_bit(@yes, bit) == (expected is :yes) and has_bit(@no, bit) == (expected is :no)
}

fn compare(column: Column, variant: Text, index: Size) -> Truths {
  yes = if column.variants.get(variant) is some(carriers) { carriers.word(index) } else { 0 }
  var called: u64 = 0
  for _, carriers in column.variants { called |= carriers.word(index) }
  Truths { yes, no: called & ~yes }
}

fn evaluate_step(step: Step, earlier: [Truths], columns: Columns, index: Size) -> Truths {
  match step {
    :has(marker, variant) => {
      column = columns.get(marker) else return Truths { yes: 0, no: 0 }
      compare(column, variant, index)
    }
    :negation(operand) => Truths { yes: earlier[operand].no, no: earlier[operand].yes }
    :both(left, right) => Truths {
      yes: earlier[left].yes & earlier[right].yes,
      no: earlier[left].no | earlier[right].no,
    }
    :either(left, right) => Truths {
      yes: earlier[left].yes | earlier[right].yes,
      no: earlier[left].no & earlier[right].no,
    }
  }
}

// Returns the truths of the whole query, for the accessions in word `index` of the bitmaps.
fn evaluate(query: Query, columns: Columns, index: Size) -> Truths {
  var results = List<Truths>()
  for step in query.steps { results.push(evaluate_step(step, results, columns, index)) }
  results[results.size - 1]
}

// Returns the accessions in `live` that are known to satisfy the query.
pub fn matching(query: Query, columns: Columns, live: Bitmap) -> Bitmap {
  var words = List<u64>()
  for index, word in live.words { words.push(word & evaluate(query, columns, index).yes) }
  Bitmap { words }
}
