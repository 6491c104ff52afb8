// Compares the whole command with a slow model that's written from the spec, and uses none of the
// engine's code.
import server/scenarios { run_command }
import ./main

type Accession = p | q | r | s
type Marker = m | n
type Variant = a | c | g

type Expression =
  | has(Marker, Variant)
  | lacks(Marker, Variant)
  | negation(Expression)
  | both(Expression, Expression)
  | either(Expression, Expression)

data Line { accession: Accession, marker: Marker, call: Variant? }

type Step = load(List<Line>, keep_known: Bool) | delete(Accession) | load_flawed(List<Line>, Flaw)

table Flaw      | ending: Str {
  second_header | "\nmarker,accession,call\nm,p,a\n"
  no_last_break | ""
}

type Model { loaded: List<Accession> = [], deleted: List<Accession> = [], history: List<Line> = [] }

// False is 0, unknown is 1 and true is 2.
fn Model.value(self, accession: Accession, expression: Expression) -> Int {
  match expression {
    :has(marker, variant) => {
      latest = @history.last_where(line => line.accession == accession and line.marker == marker)
        else return 1
      call = latest.call else return 1
      if call == variant { 2 } else { 0 }
    }
    :lacks(marker, variant) => 2 - @value(accession, :has(marker, variant))
    :negation(inner) => 2 - @value(accession, inner)
    :both(left, right) => min(@value(accession, left), @value(accession, right))
    :either(left, right) => max(@value(accession, left), @value(accession, right))
  }
}

fn Model.search(self, expression: Expression) -> Text {
  @loaded
    .filter(each => not @deleted.has(each) and @value(each, expression) == 2)
    .map(each => "{each.name}\n")
    .join("")
}

// Returns false if the step is refused.
fn Model.apply(edit self, step: Step) -> Bool {
  match step {
    :load(lines, keep_known) => {
      if lines.any(line => @deleted.has(line.accession)) { return false }
      for line in lines { _ = @loaded.push_unique(line.accession) }
      @history.extend(lines.filter(line => line.call is not none or not keep_known))
    }
    :delete(accession) => {
      if not @loaded.has(accession) { return false }
      @deleted.push(accession)
    }
    :load_flawed(_, _) => return false
  }

  true
}

// Writes only the parentheses that are needed inside an operator that binds this tightly, where
// `or` is 0, `and` is 1 and `not` is 2.
fn written(expression: Expression, binding: Int = 0) -> Text {
  (text, own) = match expression {
    :has(marker, variant) => ("{marker.name}={variant.name}", 2)
    :lacks(marker, variant) => ("{marker.name}!={variant.name}", 2)
    :negation(inner) => ("not {written(inner, 2)}", 2)
    :both(left, right) => ("{written(left, 1)} and {written(right, 1)}", 1)
    :either(left, right) => ("{written(left, 0)} or {written(right, 0)}", 0)
  }

  if own < binding { "({text})" } else { text }
}

fn Line.text(self) -> Text { "{@accession.name},{@marker.name},{@call?.name else ""}" }

fn load(rows: [Text], ending: Str = "\n", keep_known: Bool = false) -> Int {
  lines = rows.map(row => "\n{row}").join("")
  option = if keep_known { "--keep-known" } else { "" }
  run_command("load db - {option}", input: "accession,marker,call{lines}{ending}").exit_code
}

fn run_step(step: Step) -> Int {
  match step {
    :load(lines, keep_known) => load(lines.map(line => line.text()), keep_known: keep_known)
    :load_flawed(lines, flaw) => load(lines.map(line => line.text()), flaw.ending)
    :delete(accession) => run_command("delete db {accession.name}").exit_code
  }
}

test "every search agrees with the model" (steps: List<Step>, expression: Expression)
    with scenarios {
  scenarios.run(main.main, autostart: false, () => {
    // These have only missing calls, and put the others on both sides of a word's end.
    expect run_command("init db").exit_code == 0
    expect load(List.filled_by(62, n => "filler{n},m,\nfiller{n},n,")) == 0

    var model = Model {}
    for step in steps {
      expect run_step(step) == if model.apply(step) { 0 } else { 1 }
      for asked in [copy expression, Expression.negation(expression)] {
        answer = run_command("search db '{written(asked)}'")
        expect answer.exit_code == 0 and answer.stdout == model.search(asked)
      }
    }
  })
}
