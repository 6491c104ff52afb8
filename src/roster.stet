// The accessions' names, and which of them haven't been deleted.
import ./batch { Names }
import ./bitmap { Bitmap }

// An accession's number is its line in `names`. A deleted accession keeps its name and its number,
// so the bits that it left in the columns can never pass for another's.
pub type Roster { pub readonly names: Text, pub readonly size: Size, pub readonly live: Bitmap }

pub type Refusal = deleted(Text) | unknown(Text)

pub fn Roster.new(take names: Text = "", take live: Bitmap = Bitmap {}) -> Roster {
  size = names.count("\n")
  Roster { names, size, live }
}

// Returns each accession's name. `lines` won't do, as it drops a byte order mark from the first.
fn Roster.list(self) -> List<Str> {
  var names = @names.split('\n').list()
  _ = names.pop()
  names
}

// Returns the number of each name, and adds those that are new. It refuses a deleted one.
pub fn Roster.enroll(edit self, wanted: Names) -> List<Size> {
  // No deleted accession comes back, and no other is lost.
  claim every accession in 0..old @size { @live.has(accession) == (old @live).has(accession) }

  var existing = List<Size?>.filled(wanted.list.size, none)
  for accession, name in @list() {
    position = wanted.find(name) else continue
    if not @live.has(accession) { fail Refusal.deleted(name) }
    existing[position] = accession
  }

  var numbers = List<Size>()
  for position, name in wanted.list { numbers.push(existing[position] else @append(name)) }
  numbers
}

fn Roster.append(edit self, name: Str) -> Size {
  accession = @size
  @names.add("{name}\n")
  @size += 1
  @live.add(accession)
  accession
}

// Returns how many of the accessions weren't deleted already. It refuses a name that was never
// loaded, and then deletes nothing.
pub fn Roster.delete(edit self, names: [Text]) -> Size {
  // The accessions with these names are gone, no others are, and none comes back.
  claim if succeeds {
    every accession, name in (old self).list() {
      @live.has(accession) == ((old @live).has(accession) and not names.has(name))
    }
  }

  claim if fails { self == old self }

  wanted = Set.of(names)
  var seen = Set<Text>(), remaining = copy @live
  for accession, name in @list() {
    if wanted.has(name) {
      _ = seen.add(name)
      remaining.remove(accession)
    }
  }

  if names.first_where(name => not seen.has(name)) is some(name) { fail Refusal.unknown(name) }

  count = @live.count() - remaining.count()
  @live = remaining
  count
}

// Returns the names of these accessions, one to a line, in the order that they were first loaded.
pub fn Roster.names_of(self, accessions: Bitmap) -> Text {
  var text = ""
  for accession, name in @list() {
    if accessions.has(accession) { text.add("{name}\n") }
  }

  text
}
