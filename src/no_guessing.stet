// The proof that no sample is found by a guess at a missing call or an unread allele.
//
// Its spec functions say again what calls.stet does. Keep them separate, or one slip would change
// both the code and what it's checked against.
part of search

import ./names { name_in }

spec fn lists_allele(call: Str, name: Str) -> Bool {
  any allele in call.split('/').remaining() { name_in(allele) == name }
}

// What the query would say of a sample whose real variant at every marker is given.
spec fn really_holds(query: Query, at: Size, real: Map<Text, Text>) -> Bool {
  decreases at

  if at >= query.steps.size { return false }
  match query.steps[at] {
    :comparison(Comparison { marker, relation, name }) => real.get(marker) is some(carried)
      and if relation is :has { lists_allele(carried, name) } else { carried == name }
    :negation(operand) => not really_holds(query, operand, real)
    :both(left, right) => really_holds(query, left, real) and really_holds(query, right, real)
    :either(left, right) => really_holds(query, left, real) or really_holds(query, right, real)
  }
}

spec fn tells_nothing(allele: Str) -> Bool { name_in(allele) is "" | "?" | "NA" | "." }

// Whether a sample that really has `carried` could have been given this call.
spec fn could_be_called(carried: Str, call: Str) -> Bool {
  if call is "N/A" | "n/a" | "#N/A" { return true }

  alleles = call.split('/').remaining()
  if every allele in alleles { not tells_nothing(allele) } { return carried == call }
  every allele in alleles {
    tells_nothing(allele) or lists_allele(carried, name_in(allele))
  }
}

// `real` agrees with all that was read, and may have anything where a call or an allele wasn't.
spec fn fits_the_calls(real: Map<Text, Text>, columns: Columns, accession: Size) -> Bool {
  every marker, column in columns {
    every call, carriers in column.variants {
      if carriers.has(accession) {
        real.get(marker) is some(carried) and could_be_called(carried, call)
      }
    }
  }
}

// Whatever its missing calls and unread alleles turn out to be, a sample that's found really does
// satisfy the query.
pub proof fn no_sample_is_found_by_a_guess(
  query: Query,
  columns: Columns,
  live: Bitmap,
  accession: Size,
  real: Map<Text, Text>,
) {
  require fits_the_calls(real, columns, accession)
  claim if matching(query, columns, live).has(accession) {
    really_holds(query, query.steps.size - 1, real)
  }

  known_truths_are_real(query, query.steps.size - 1, columns, accession, real)
}

proof fn known_truths_are_real(
  query: Query,
  at: Size,
  columns: Columns,
  accession: Size,
  real: Map<Text, Text>,
) {
  require at < query.steps.size, fits_the_calls(real, columns, accession)
  decreases at
  claim if truth(query, at, columns, accession) is :yes { really_holds(query, at, real) }
  claim if truth(query, at, columns, accession) is :no { not really_holds(query, at, real) }

  match query.steps[at] {
    :comparison(_) => {}
    :negation(operand) => known_truths_are_real(query, operand, columns, accession, real)
    :both(left, right) | :either(left, right) => {
      known_truths_are_real(query, left, columns, accession, real)
      known_truths_are_real(query, right, columns, accession, real)
    }
  }
}
