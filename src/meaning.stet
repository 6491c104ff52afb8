// What a query means for one accession, in three-valued logic. Only claims use this. search.stet is
// proved to agree with it, and no_guessing.stet proves that it's safe to act on.
import ./calls { reading_of }
import ./column { Column, Columns }
import ./query { Comparison, Query }

// What the calls say about a query, for one accession.
pub type Truth = yes | no | unknown

pub spec fn call_satisfies(column: Column, comparison: Comparison, accession: Size) -> Bool {
  any call, carriers in column.variants { carriers.has(accession) and comparison.holds_for(call) }
}

pub spec fn is_call_whole(column: Column, accession: Size) -> Bool {
  any call, carriers in column.variants { carriers.has(accession) and reading_of(call) is :whole }
}

pub spec fn truth_of_call(column: Column, comparison: Comparison, accession: Size) -> Truth {
  if call_satisfies(column, comparison, accession) { return :yes }
  if is_call_whole(column, accession) { :no } else { :unknown }
}

// The meaning of the step at `at`, which is Kleene's logic.
pub spec fn truth(query: Query, at: Size, columns: Columns, accession: Size) -> Truth {
  decreases at

  if at >= query.steps.size { return :unknown }
  match query.steps[at] {
    :comparison(comparison) => {
      column = columns.get(comparison.marker) else return :unknown
      truth_of_call(column, comparison, accession)
    }
    :negation(operand) => match truth(query, operand, columns, accession) {
      :yes => :no
      :no => :yes
      :unknown => :unknown
    }
    :both(left, right) => {
      a = truth(query, left, columns, accession)
      b = truth(query, right, columns, accession)
      if a is :no or b is :no { :no } else if a is :yes and b is :yes { :yes } else { :unknown }
    }
    :either(left, right) => {
      a = truth(query, left, columns, accession)
      b = truth(query, right, columns, accession)
      if a is :yes or b is :yes { :yes } else if a is :no and b is :no { :no } else { :unknown }
    }
  }
}
