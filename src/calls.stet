// The rules for a call, which lists the alleles that a test found at one marker.
//
// A call is whole, half-read or missing, by how many of its alleles the lab could read. A variant
// is a call that's stored under its name, and may be whole or half-read. The code avoids the word
// "known" for either, except in the option `keep_known`, which lets only a whole result count.
import ./names { check_name, name_in }

// A half-read call has some alleles that were read and some that weren't.
pub table Reading | label: Str {
  whole           | "whole"
  half_read       | "half-read"
  missing         | "missing"
}

const separator = '/'

// N/A only looks like a list of alleles. It says no more than a blank does.
fn allele_list(call: Str) -> Str {
  if call is "N/A" | "n/a" | "#N/A" { "" } else { call }
}

fn is_unread(allele: Str) -> Bool { name_in(allele) is "" | "?" | "NA" | "." }

pub fn reading_of(call: Str) -> Reading {
  listed = allele_list(call)
  if not listed.split(separator).any(allele => is_unread(allele)) { return :whole }
  if listed.split(separator).all(allele => is_unread(allele)) { :missing } else { :half_read }
}

pub fn has_allele(call: Str, wanted: Str) -> Bool {
  allele_list(call).split(separator).any(allele => name_in(allele) == wanted)
}

pub fn is_one_allele(name: Str) -> Bool { not name.has(separator) }

// Whether a result with this call is loaded as a missing one. `also_missing` is what else the lab
// writes for that. Any other call that isn't blank is refused if it couldn't be a name.
pub fn counts_as_missing(call: Str, also_missing: [Text], keep_known: Bool) -> Bool {
  if call.is_empty() or also_missing.any(spelling => spelling == call) { return true }

  check_name(call, "call")
  match reading_of(call) {
    :whole => false
    :half_read => keep_known
    :missing => true
  }
}
