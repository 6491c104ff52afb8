import ./helpers { parse_batch }

fn named(names: [Str]) -> Names {
  parse_batch("accession,marker,call\n{names.map(name => "{name},m,A\n").join("")}").accessions
}

test "a name keeps its number, and a new one gets the next" {
  var roster = Roster()
  expect roster.enroll(named(["p", "q"])) == [0, 1]
  roster = Roster(roster.names, roster.live)
  expect roster.enroll(named(["r", "q", "P"])) == [2, 1, 3]
  expect roster.names_of(roster.live) == "p\nq\nr\nP\n"
}

test "a deleted accession's name and number are never used again" {
  var roster = Roster()
  _ = roster.enroll(named(["p", "q"]))
  expect roster.delete(["q", "q"]) == 1
  expect roster.delete(["q"]) == 0
  expect roster.enroll(named(["r", "q"])) fails Refusal.deleted(["q"])
  expect roster.enroll(named(["r"])) == [2]
  expect roster.names_of(roster.live) == "p\nr\n"
}

test "nothing is deleted if one name is unknown" {
  var roster = Roster()
  _ = roster.enroll(named(["p"]))
  expect roster.delete(["p", "typo"]) fails Refusal.unknown("typo")
  expect roster.names_of(roster.live) == "p\n"
}

test "a deleted name that an early version stored twice is refused once" {
  var roster = Roster("p\nq\np\n")
  expect roster.enroll(named(["q", "p"])) fails Refusal.deleted(["q", "p"])
}
