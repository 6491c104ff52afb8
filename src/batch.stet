// A batch of lab results, and what loading it does to a call. batch_csv.stet reads one from a file.
import ./calls { counts_as_missing, reading_of }
import ./names { Names, check_name, name_in }

// A call of none is a missing one. The numbers are the batch's own, and not a store's.
pub data Result { accession: u32, call: u32? }

// One marker's results, in the order of their lines.
pub type Results { pub readonly variants: Names = Names(), pub readonly rows: List<Result> = [] }
  claim every row in @rows {
    if row.call is some(call) { call < @variants.list.size }
  }

// Whether an accession has the variant once these results are loaded, given whether it `had` it.
// Its last result decides, or with `keep_known` its last whole one. `number` is the batch's for it,
// or none if the batch doesn't name it.
pub spec fn Results.leave_with(
  self,
  number: Int?,
  variant: Text,
  had: Bool,
  keep_known: Bool,
) -> Bool {
  @first_leave_with(@rows.size, number, variant, had, keep_known)
}

// The same, for just the first `count` rows.
pub spec fn Results.first_leave_with(
  self,
  count: Int,
  number: Int?,
  variant: Text,
  had: Bool,
  keep_known: Bool,
) -> Bool {
  decreases count
  claim if number is none { result == had }

  row = @rows.get(count - 1) else return had
  if number != Int(row.accession) or (keep_known and row.call is none) {
    return @first_leave_with(count - 1, number, variant, had, keep_known)
  }

  row.call is some(call) and @variants.list.get(call) == variant
}

// Returns the variant that a row's call stands for.
pub inline fn Results.variant(self, call: u32?) -> Str? { @variants.list[try call] }

// Loading the first `count` rows has the same outcome as loading just these calls.
pub spec fn Results.first_amount_to(
  self,
  count: Int,
  calls: Map<u32, u32?>,
  keep_known: Bool,
) -> Bool {
  every accession: u32, variant: Text, had: Bool {
    @first_leave_with(count, Int(accession), variant, had, keep_known)
      == match calls.get(accession) {
        some(some(call)) => @variants.list.get(call) == variant
        some(none) => keep_known and had
        none => had
      }
  }
}

// Returns the call that counts, for each accession that has a result.
pub fn Results.that_count(self, keep_known: Bool) -> Map<u32, u32?> {
  claim every accession: u32 {
    result.has(accession) == any row in @rows { row.accession == accession }
  }

  claim @first_amount_to(@rows.size, result, keep_known)

  var calls = Map<u32, u32?>()
  for done, row in @rows {
    invariant @first_amount_to(done, calls, keep_known)

    if keep_known and row.call is none and calls.has(row.accession) { continue }
    calls[row.accession] = row.call
  }

  calls
}

pub type Batch {
  pub readonly accessions: Names = Names(),
  pub readonly markers: Map<Text, Results> = Map(),
  pub readonly keep_known: Bool,  // A missing result replaces no call.
  also_missing: List<Text>,
}
  // With `keep_known`, a half-read result counts as a missing one.
  claim if @keep_known {
    every _, results in @markers { results.are_whole() }
  }

pub spec fn Results.are_whole(self) -> Bool {
  every variant in @variants.list { reading_of(variant) is :whole }
}

pub spec fn Batch.leaves_with(self, number: Int?, marker: Text, variant: Text, had: Bool) -> Bool {
  results = @markers.get(marker) else return had
  results.leave_with(number, variant, had, @keep_known)
}

// With `keep_known`, a variant that an accession has after the first `count` rows, if it had
// `before`.
spec fn Results.variant_left(self, count: Int, number: Int?, before: Text) -> Text {
  decreases count
  claim every had: Bool {
    if had or result != before { @first_leave_with(count, number, result, had, true) }
  }

  claim result == before or @variants.list.has(result)

  row = @rows.get(count - 1) else return before
  if number == Int(row.accession) and row.call is some(call) { return @variants.list[call] }
  @variant_left(count - 1, number, before)
}

pub spec fn Batch.variant_left(self, number: Int?, marker: Text, before: Text) -> Text {
  results = @markers.get(marker) else return before
  results.variant_left(results.rows.size, number, before)
}

// `also_missing` is what else this lab writes for a missing call.
pub fn Batch.new(also_missing: [Text] = [], keep_known: Bool = false) -> Batch {
  Batch { keep_known, also_missing: also_missing.map(call => Text(name_in(call))) }
}

// Adds one result, as the lab wrote it.
pub fn Batch.add(edit self, accession: Str, marker: Str, call: Str) {
  number = @accessions.number_for(name_in(accession), "accession")
  marker_name = name_in(marker)
  edit results = @markers.get_or_insert_by(marker_name, () => {
    check_name(marker_name, "marker")
    Results {}
  })

  results.add(number, name_in(call), @also_missing, @keep_known)
}

inline fn Results.add(
  edit self,
  accession: u32,
  written: Str,
  also_missing: [Text],
  keep_known: Bool,
) {
  // Most calls are a variant that an earlier result had, and needn't be split again.
  var call = @variants.find(written)
  if call is none and not counts_as_missing(written, also_missing, keep_known) {
    call = @variants.number_for(written, "call")
  }

  @rows.push(Result { accession, call })
}

pub fn Batch.result_count(self) -> Int {
  var count = 0
  for _, results in @markers { count += results.rows.size }
  count
}
