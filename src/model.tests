// Compares the whole command with a slow model that's written from the spec, and uses none of the
// engine's code.
import server/scenarios { read_file_bytes, run_command }
import ./main

type Accession = p | q | r | s
type Marker = m | n
type Allele = a | c | g

// These are in byte order, as a preview lists them.
table Variant | written: Str | alleles: [Allele] | is_half_read: Bool {
  dot_c       | ". / c"      | [:c]              | true
  a           | "a"          | [:a]              | false
  a_blank     | "a/"         | [:a]              | true
  a_query     | "a/?"        | [:a]              | true
  a_c         | "a/c"        | [:a, :c]          | false
  c           | "c"          | [:c]              | false
  c_a         | "c/a"        | [:c, :a]          | false
  g_na_a      | "g/NA/a"     | [:g, :a]          | true
  g_g_c       | "g/g/c"      | [:g, :g, :c]      | false
}

type Whole = Variant where not it.is_half_read

// The ways to write a missing call.
table Missing | written: Str {
  blank       | ""
  dot         | "."
  slash       | "/"
  queries     | "?/?"
  mixed       | "NA / ./"
  capitals    | "N/A"
  small       | " n/a "
  spreadsheet | "#N/A"
}

type Expression =
  | equals(Marker, Whole)
  | lacks(Marker, Whole)
  | has(Marker, Allele)
  | negation(Expression)
  | both(Expression, Expression)
  | either(Expression, Expression)

data Line { accession: Accession, marker: Marker, call: Variant?, if_missing: Missing }

fn Line.counts_as_missing(self, keep_known: Bool) -> Bool {
  call = @call else return true
  keep_known and call.is_half_read
}

type Step = load(List<Line>, keep_known: Bool) | delete(Accession) | load_flawed(List<Line>, Flaw)

table Flaw      | ending: Str {
  second_header | "\nmarker,accession,call\nm,p,a\n"
  no_last_break | ""
}

type Model {
  loaded: List<Accession> = [],
  deleted: List<Accession> = [],
  markers: List<Marker> = [],
  history: List<Line> = [],
}

fn Model.latest_call(self, accession: Accession, marker: Marker) -> Variant? {
  (try @history.last_where(line => line.accession == accession and line.marker == marker)).call
}

// False is 0, unknown is 1 and true is 2.
fn Model.value(self, accession: Accession, expression: Expression) -> Int {
  match expression {
    :equals(marker, variant) => {
      call = @latest_call(accession, marker) else return 1
      if call.is_half_read { 1 } else if call == variant { 2 } else { 0 }
    }
    :has(marker, allele) => {
      call = @latest_call(accession, marker) else return 1
      if call.alleles.has(allele) { 2 } else if call.is_half_read { 1 } else { 0 }
    }
    :lacks(marker, variant) => 2 - @value(accession, :equals(marker, variant))
    :negation(inner) => 2 - @value(accession, inner)
    :both(left, right) => min(@value(accession, left), @value(accession, right))
    :either(left, right) => max(@value(accession, left), @value(accession, right))
  }
}

fn Model.search(self, expression: Expression) -> Text {
  @loaded
    .filter(each => not @deleted.has(each) and @value(each, expression) == 2)
    .map(each => "{each.name}\n")
    .join("")
}

// Returns false if the step is refused.
fn Model.apply(edit self, step: Step) -> Bool {
  match step {
    :load(lines, keep_known) => {
      if lines.any(line => @deleted.has(line.accession)) { return false }
      for line in lines {
        _ = @loaded.push_unique(line.accession)
        _ = @markers.push_unique(line.marker)
      }

      @history.extend(
        lines.filter(line => not keep_known or not line.counts_as_missing(keep_known))
      )
    }
    :delete(accession) => {
      if not @loaded.has(accession) { return false }
      @deleted.push(accession)
    }
    :load_flawed(_, _) => return false
  }

  true
}

// Writes only the parentheses that are needed inside an operator that binds this tightly, where
// `or` is 0, `and` is 1 and `not` is 2.
fn written(expression: Expression, binding: Int = 0) -> Text {
  (text, own) = match expression {
    :equals(marker, variant) => ("{marker.name}={variant.written}", 2)
    :lacks(marker, variant) => ("{marker.name}!={variant.written}", 2)
    :has(marker, allele) => ("{marker.name} has {allele.name}", 2)
    :negation(inner) => ("not {written(inner, 2)}", 2)
    :both(left, right) => ("{written(left, 1)} and {written(right, 1)}", 1)
    :either(left, right) => ("{written(left, 0)} or {written(right, 0)}", 0)
  }

  if own < binding { "({text})" } else { text }
}

fn Line.text(self) -> Text {
  "{@accession.name},{@marker.name},{@call?.written else @if_missing.written}"
}

fn load(rows: [Text], ending: Str = "\n", keep_known: Bool = false) -> Int {
  lines = rows.map(row => "\n{row}").join("")
  option = if keep_known { "--keep-known" } else { "" }
  run_command("load db - {option}", input: "accession,marker,call{lines}{ending}").exit_code
}

fn run_step(step: Step) -> Int {
  match step {
    :load(lines, keep_known) => load(lines.map(line => line.text()), keep_known: keep_known)
    :load_flawed(lines, flaw) => load(lines.map(line => line.text()), flaw.ending)
    :delete(accession) => run_command("delete db {accession.name}").exit_code
  }
}

test "every search agrees with the model" (steps: List<Step>, expression: Expression)
    with scenarios {
  scenarios.run(main.main, autostart: false, () => {
    // These have only missing calls, and put the others on both sides of a word's end.
    expect run_command("init db").exit_code == 0
    expect load(List.filled_by(62, n => "filler{n},m,\nfiller{n},n,")) == 0

    var model = Model {}
    for step in steps {
      expect run_step(step) == if model.apply(step) { 0 } else { 1 }
      for asked in [copy expression, Expression.negation(expression)] {
        answer = run_command("search db '{written(asked)}'")
        expect answer.exit_code == 0 and answer.stdout == model.search(asked)
      }
    }
  })
}

fn Model.call(self, accession: Accession, marker: Marker) -> Variant? {
  if @deleted.has(accession) { return none }
  @latest_call(accession, marker)
}

fn Model.has_variant(self, marker: Marker, variant: Variant) -> Bool {
  @loaded.any(accession => @call(accession, marker) == variant)
}

// A pair that a batch has, with its call before and after the load.
data Pair {
  accession: Accession,
  marker: Marker,
  before: Variant?,
  after: Variant?,
  has_known_result: Bool,
}

fn Pair.effect(self) -> Str {
  if @before is none {
    return if @after is none { "still missing" } else { "added" }
  }

  if @after is none { return "blanked" }
  if @after != @before { return "changed" }
  if @has_known_result { "confirmed" } else { "kept" }
}

fn pairs_in(round: Round, before: Model, after: Model) -> List<Pair> {
  var pairs = List<Pair>()
  for accession in after.loaded {
    for marker in Marker.all {
      own = round.lines.filter(line => line.accession == accession and line.marker == marker)
      if own.is_empty() { continue }
      pairs.push(Pair {
        accession,
        marker,
        before: before.call(accession, marker),
        after: after.call(accession, marker),
        has_known_result: own.any(line => not line.counts_as_missing(round.keep_known)),
      })
    }
  }

  pairs
}

fn counted(count: Int, noun: Str) -> Text {
  if count == 1 { "1 {noun}" } else { "{count} {noun}s" }
}

// The model previews a batch by loading it, and comparing the two states.
fn expected_summary(round: Round, before: Model, after: Model) -> Text {
  lines = round.lines
  pairs = pairs_in(round, before, after)
  named = Accession.all.count(accession => lines.any(line => line.accession == accession))
  calls = ["added", "confirmed", "changed", "blanked", "kept", "still missing"].map(
    effect => "{pairs.count(pair => pair.effect() == effect)} {effect}"
  )
  var text = "would save: {counted(lines.size, "result")} for {counted(named, "accession")}\n"
    + "new: {counted(after.loaded.size - before.loaded.size, "accession")}, "
    + "{counted(after.markers.size - before.markers.size, "marker")}\n"
    + "calls: {calls.join(", ")}\n"

  for variant in Variant.all {
    count = Marker.all.count(
      marker => after.has_variant(marker, variant) and not before.has_variant(marker, variant)
    )
    if count > 0 {
      text.add("new variant at {counted(count, "marker")}: {variant.written}\n")
    }
  }

  for changed in reverse 1..=Marker.all.size {
    for accession in after.loaded {
      own = pairs.filter(pair => pair.accession == accession)
      if own.count(pair => pair.effect() == "changed") != changed { continue }
      compared = changed + own.count(pair => pair.effect() == "confirmed")
      text.add("differs at {changed} of {counted(compared, "marker")}: {accession.name}\n")
    }
  }

  text
}

fn expected_list(round: Round, before: Model, after: Model) -> Text {
  var text = "accession,marker,call,becomes\n"
  for pair in pairs_in(round, before, after) {
    if pair.before is some(call) and pair.after != call {
      text.add(
        "{pair.accession.name},{pair.marker.name},{call.written},{pair.after?.written else ""}\n"
      )
    }
  }

  text
}

fn expect_calls_of(model: Model) {
  for marker in model.markers {
    variants = Variant.all.filter(variant => not variant.is_half_read)
    questions = variants.map(variant => Expression.equals(marker, variant))
      + Allele.all.map(allele => Expression.has(marker, allele))
    for asked in questions {
      expect run_command("search db '{written(asked)}'").stdout == model.search(asked)
    }
  }
}

data Round { lines: List<Line>, keep_known: Bool }

fn preview_and_load(edit model: Model, round: Round) {
  Round { lines, keep_known } = round
  input = "accession,marker,call\n{lines.map(line => "{line.text()}\n").join("")}"
  arguments = if keep_known { "db - --keep-known" } else { "db -" }
  file = read_file_bytes("db")
  summary = run_command("preview {arguments}", input)
  list = run_command("preview {arguments} --list", input)
  expect read_file_bytes("db") == file

  loaded = run_command("load {arguments}", input)
  before = copy model
  if model.apply(:load(lines, keep_known)) {
    expect [summary, list, loaded].all(each => each.exit_code == 0 and each.stderr == "")
    expect summary.stdout == expected_summary(round, before, model)
    expect list.stdout == expected_list(round, before, model)
  } else {
    expect loaded.exit_code == 1 and loaded.stdout == "" and summary == loaded and list == loaded
  }

  expect_calls_of(model)
}

test "every preview agrees with the model, and with the load that follows it" (
  earlier: [Round; 2],
  deleted: Accession,
  later: [Round; 2],
) with scenarios {
  scenarios.run(main.main, autostart: false, () => {
    expect run_command("init db").exit_code == 0
    expect load(List.filled_by(62, n => "filler{n},other,a")) == 0

    var model = Model {}
    for round in earlier { preview_and_load(edit model, round) }
    expect run_step(:delete(deleted)) == if model.apply(:delete(deleted)) { 0 } else { 1 }
    for round in later {
      // Most batches are now refused, so each is also tried without the deleted accession.
      mended = round.lines.filter(line => line.accession != deleted)
      preview_and_load(edit model, Round { ..round, lines: mended })
      preview_and_load(edit model, round)
    }
  })
}
