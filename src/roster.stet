// The accessions' names, and which of them haven't been deleted.
import ./bitmap { Bitmap }
import ./names { Names }

// An accession's number is its line in `names`. A deleted accession keeps its name and its number,
// so the bits that it left in the columns can never pass for another's.
pub type Roster { pub readonly names: Text, pub readonly size: Size, pub readonly live: Bitmap }
  claim @names.parts('\n').size == @size + 1 and @names.parts('\n')[@size].size == 0

// Each accession's name, by its number.
pub spec fn Roster.named(self) -> List<List<u8>> { @names.parts('\n')[..@size] }

pub spec fn Roster.has_distinct_names(self) -> Bool {
  every later in 0..@size, earlier in 0..later { @named()[earlier] != @named()[later] }
}

pub type Refusal = deleted(List<Text>) | unknown(Text)

pub fn Roster.new(take names: Text = "", take live: Bitmap = Bitmap {}) -> Roster {
  require names.is_empty() or names.ends_with("\n")
  claim result.names == names and result.live == live

  size = names.split('\n').count() - 1
  Roster { names, size, live }
}

// Returns each accession's name. `lines` won't do, as it drops a byte order mark from the first.
fn Roster.list(self) -> List<Str> {
  claim result.size == @size
    and every accession in 0..@size { result[accession] == @named()[accession] }

  var names = @names.split('\n').list()
  _ = names.pop()
  names
}

// Returns the number of each name, and adds those that are new. It refuses a deleted one.
pub fn Roster.enroll(edit self, wanted: Names) -> List<Size> {
  // No deleted accession comes back, and no other is lost.
  claim every accession in 0..old @size { @live.has(accession) == (old @live).has(accession) }

  // Each name's number is that of a live accession with that name, so no two names share one.
  claim if succeeds {
    result.size == wanted.list.size and every position, accession in result {
      accession < @size and @named()[accession] == wanted.list[position] and @live.has(accession)
    }
  }

  // Every accession keeps its name, and only the wanted names that were absent are added.
  claim (old self).named().is_prefix_of(@named())
  claim if succeeds {
    every accession in old @size..@size {
      result.has(accession) and not (old self).named().has(@named()[accession])
    }
  }

  claim if succeeds and (old self).has_distinct_names() { @has_distinct_names() }

  // It's refused if, and only if, one of the names was deleted.
  claim fails == any accession, name in (old self).named() {
    not (old @live).has(accession) and any other in wanted.list { other == name }
  }

  existing = @look_up(wanted)
  var numbers = List<Size>()
  for position, name in wanted.list {
    invariant numbers.size == position and (old self).named().is_prefix_of(@named())

    numbers.push(existing[position] else @append(name))
  }

  numbers
}

// Returns the number of each name, or none if it's new. It refuses a deleted one.
fn Roster.look_up(self, wanted: Names) -> List<Size?> {
  claim if succeeds {
    result.size == wanted.list.size and every position, found in result {
      if found is some(accession) {
        accession < @size and @named()[accession] == wanted.list[position] and @live.has(accession)
      } else {
        not @named().has(wanted.list[position])
      }
    }
  }

  claim fails == any accession, name in @named() {
    not @live.has(accession) and any other in wanted.list { other == name }
  }

  var existing = List<Size?>.filled(wanted.list.size, none)
  for accession, name in @list() {
    // A name has a number just when one of the accessions so far has that name.
    invariant every position, found in existing {
      if found is some(number) {
        number < accession and @named()[number] == wanted.list[position] and @live.has(number)
      } else {
        every earlier in 0..accession { @named()[earlier] != wanted.list[position] }
      }
    }

    position = wanted.find(name) else continue
    if not @live.has(accession) { fail Refusal.deleted(@deleted_among(wanted)) }
    existing[position] = accession
  }

  existing
}

// Returns the names that were deleted, in the order that `wanted` has them.
fn Roster.deleted_among(self, wanted: Names) -> List<Text> {
  var deleted = Set<Text>()
  for accession, name in @list() {
    if not @live.has(accession) { _ = deleted.add(name) }
  }

  wanted.list.filter(name => deleted.has(name))
}

fn Roster.append(edit self, name: Str) -> Size {
  proved require not name.has('\n')
  claim result == old @size and @size == old @size + 1
  claim @named() == (old self).named() + [name]
  claim every other: Size {
    @live.has(other) == (other == result or (old @live).has(other))
  }

  proof a_name_is_one_more_line(@names, name)
  accession = @size
  @names.add("{name}\n")
  @size += 1
  @live.add(accession)
  accession
}

proof fn a_name_is_one_more_line(names: [u8], name: [u8]) {
  spec lines = names.parts('\n')

  require lines[lines.size - 1].size == 0, not name.has('\n')

  claim (names + name + "\n").parts('\n') == lines[..lines.size - 1] + [name] + [""]

  decreases names.size

  end = names.find_or_end('\n')
  if end < names.size {
    a_name_is_one_more_line(names[end + 1..], name)
    parts_join(names[..end], '\n', names[end + 1..] + name + "\n")
  }
}

// Returns how many of the accessions weren't deleted already. It refuses a name that was never
// loaded, and then deletes nothing.
pub fn Roster.delete(edit self, names: [Text]) -> Size {
  // The accessions with these names are gone, no others are, and none comes back.
  claim if succeeds {
    every accession, name in (old self).named() {
      @live.has(accession)
        == ((old @live).has(accession) and not any gone in names { gone == name })
    }
  }

  claim @names == old @names
  claim fails == any name in names { not (old self).named().has(name) }
  claim if fails { self == old self }

  wanted = Set.of(names)
  var seen = Set<Text>(), remaining = copy @live
  for accession, name in @list() {
    invariant every sought in names {
      seen.has(sought) == any earlier in 0..accession { @named()[earlier] == sought }
    }

    if wanted.has(name) {
      _ = seen.add(name)
      remaining.remove(accession)
    }
  }

  if names.first_where(name => not seen.has(name)) is some(name) { fail Refusal.unknown(name) }

  count = @live.count() - remaining.count()
  @live = remaining
  count
}

// Returns the names of these accessions, one to a line, in the order that they were first loaded.
pub fn Roster.names_of(self, accessions: Bitmap) -> Text {
  claim result == range_list(0, @size)
    .filter(each => accessions.has(each))
    .flat_map(each => @named()[each] + "\n")

  var text = ""
  for accession, name in @list() {
    if accessions.has(accession) { text.add("{name}\n") }
  }

  text
}
