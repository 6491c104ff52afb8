// What a call says, which depends on how many of its alleles the lab could read.
import ./names { name_in }

// A half-read call has some alleles that were read and some that weren't.
pub table Reading | label: Str {
  whole           | "whole"
  half_read       | "half-read"
  missing         | "missing"
}

fn is_unread(allele: Str) -> Bool { name_in(allele) is "" | "?" | "NA" | "." }

// These are missing calls, and not lists of alleles.
pub fn is_not_available(call: Str) -> Bool { call is "N/A" | "n/a" | "#N/A" }

// A store has each call as it was written, and an earlier version's may have missing ones too.
pub fn reading_of(call: Str) -> Reading {
  if is_not_available(call) { return :missing }
  if not call.split('/').any(allele => is_unread(allele)) { return :whole }
  if call.split('/').all(allele => is_unread(allele)) { :missing } else { :half_read }
}
