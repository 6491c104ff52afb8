// What may be the name of an accession, a marker or a call. Names are compared byte for byte.
import unicode

// The spaces around a name aren't part of it, whether it's in a batch, a query or a deletion.
pub fn name_in(text: Str) -> Str { unicode.trim(text) }

pub data BadName { problem: Text }

// Names are stored and printed one to a line, so none may have a line break. `kind` is the
// message's word for what's being named.
pub fn check_name(name: Str, kind: Str) {
  claim if succeeds { not name.has('\n') }

  if name.is_empty() { fail BadName { problem: "the {kind} is blank" } }
  for char in name.chars {
    if char.is_unsafe_to_print() {
      fail BadName { problem: "the {kind} has a control character" }
    }
  }
}

// Distinct names, numbered in the order that they first appeared.
pub type Names { pub readonly list: List<Text> = [], numbers: Map<Text, u32> = Map() }
  claim every number, name in @list { @numbers.get(name) is some(found) and found == number }
  claim every name, number in @numbers { number < @list.size and @list[number] == name }
  claim every name in @list { not name.has('\n') }

pub fn Names.new() -> Names { Names {} }

pub fn Names.find(self, name: Str) -> u32? {
  claim if result is some(number) { number < @list.size and @list[number] == name }
  claim every number, listed in @list {
    if listed == name { result is some(found) and found == number }
  }

  @numbers.get(name)
}

// Adds the name if it's new, unless `check_name` refuses it.
pub fn Names.number_for(edit self, name: Str, kind: Str) -> u32 {
  claim if succeeds { result < @list.size and @list[result] == name }
  claim (old @list).is_prefix_of(@list)

  if @find(name) is some(number) { return number }

  check_name(name, kind)
  added = u32(@list.size)
  @list.push(name)
  @numbers[name] = added
  added
}
