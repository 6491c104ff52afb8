// The search language:
//
//     query = term { "or" term }
//     term = factor { "and" factor }
//     factor = "not" factor | "(" query ")" | name ( "=" | "!=" | "has" ) name
//
// A query is parsed into a flat list and not a tree, so nothing recurses and it can nest to any
// depth.
import scan { Scanner }
import ./calls { has_allele, is_one_allele, reading_of }
import ./names { name_in }

// How a call is compared with a name, and the words that messages have for that.
pub table Relation | verb: Str | object: Str {
  equals           | "is"      | "a variant"
  has              | "has"     | "an allele"
}

// A question about the call at one marker.
pub data Comparison { marker: Text, relation: Relation, name: Text }
  where reading_of(name) is :whole

// Whether the call shows that the comparison is true. Only a whole call can show that it's false.
pub fn Comparison.holds_for(self, call: Str) -> Bool {
  match @relation {
    :equals => call == @name
    :has => has_allele(call, @name)
  }
}

pub proof fn the_order_of_alleles_is_ignored(comparison: Comparison, call: Str, reordered: Str) {
  require comparison.relation is :has
  require call is not "N/A" | "n/a" | "#N/A", reordered is not "N/A" | "n/a" | "#N/A"
  require is_permutation(call.split('/').remaining(), reordered.split('/').remaining())
  claim reading_of(call) == reading_of(reordered)
  claim comparison.holds_for(call) == comparison.holds_for(reordered)
}

// An operand is the position of an earlier step.
pub type Step =
  | comparison(Comparison)
  | negation(operand: Size)
  | both(left: Size, right: Size)
  | either(left: Size, right: Size)

fn Step.only_uses_steps_before(self, position: Size) -> Bool {
  match self {
    :comparison(_) => true
    :negation(operand) => operand < position
    :both(left, right) | :either(left, right) => left < position and right < position
  }
}

// The last step is the whole query.
pub data Query { steps: List<Step> }
  where steps.size > 0, every at in 0..steps.size { steps[at].only_uses_steps_before(at) }

// What's waiting for the end of the operand that's being read.
type Pending = parenthesis | negation | both(left: Size) | either(left: Size)

// The latest operand is always the last of `steps`.
type Builder { steps: List<Step> = [], pending: List<Pending> = [] }

fn Builder.latest(self) -> Size { @steps.size - 1 }

// Applies the operators that bind at least as tightly as `and`.
fn Builder.finish_term(edit self) {
  loop {
    match @pending.last() {
      some(:negation) => @steps.push(:negation(@latest()))
      some(:both(left)) => @steps.push(:both(left, @latest()))
      else => return
    }

    _ = @pending.pop()
  }
}

// Applies every operator since the last open parenthesis.
fn Builder.finish_group(edit self) {
  @finish_term()
  if @pending.last() is some(:either(left)) {
    @steps.push(:either(left, @latest()))
    _ = @pending.pop()
  }
}

const name_bytes = ascii_set_where(c => c > ' ' and c is not '(' | ')' | '=' | '!' | '"')

// Reads a bare name, or one in double quotes, where "" stands for a quote.
fn read_name(edit input: Scanner, what: Str) -> Text {
  var written = ""
  if input.eat_token("\"") {
    loop {
      written.add(input.eat_until('"'))
      if not input.eat("\"") { fail input.error("expected a closing quote") }
      if not input.eat("\"") { break }
      written.push('"')
    }
  } else {
    written.add(input.eat_chars_while(is_name_char))
  }

  name = name_in(written)
  if name.is_empty() { fail input.error("expected {what}") }

  name
}

// Reads the variant or the allele that ends a comparison.
fn read_object(edit input: Scanner, relation: Relation) -> Text {
  _ = input.skip_to_token()
  start = input.offset()
  name = read_name(edit input, relation.object)

  // A search for `m=NA` would find nothing, which would read as "no call is missing".
  reading = reading_of(name)
  if reading is not :whole {
    fail input.error_at(start, "{name} is a {reading.label} call, and not {relation.object}")
  }

  if relation is :has and not is_one_allele(name) {
    fail input.error_at(start, "an allele can't have a / in it, so ask for each one by itself")
  }

  name
}

fn is_name_char(c: Char) -> Bool { Int(c) > 127 or name_bytes.has(u8(Int(c))) }

// Reads the next word if it's this keyword, in either case.
fn eat_keyword(edit input: Scanner, keyword: Str) -> Bool {
  _ = input.skip_to_token()
  var ahead = copy input
  if not ahead.eat_chars_while(is_name_char).equals_no_case_ascii(keyword) { return false }
  input = ahead
  true
}

// Reads as far as the end of the next comparison, with the parentheses on either side of it.
fn Builder.read_operand(edit self, edit input: Scanner) {
  loop {
    if input.eat_token("(") {
      @pending.push(:parenthesis)
    } else if eat_keyword(edit input, "not") {
      @pending.push(:negation)
    } else {
      break
    }
  }

  marker = read_name(edit input, "a marker")
  is_negated = input.eat_token("!=")
  relation: Relation = if is_negated or input.eat_token("=") {
    :equals
  } else if eat_keyword(edit input, "has") {
    :has
  } else {
    fail input.error("expected = or != or has")
  }

  @steps.push(:comparison(Comparison { marker, relation, name: read_object(edit input, relation) }))
  if is_negated { @steps.push(:negation(@latest())) }

  while input.skip_to_token() == ')' {
    @finish_group()
    if @pending.pop() is none { fail input.error("there's no ( for this )") }
    input.expect_token(")")
  }
}

pub fn parse(text: Str) -> Query {
  var input = scan.new(text), builder = Builder {}
  loop {
    builder.read_operand(edit input)
    if eat_keyword(edit input, "and") {
      builder.finish_term()
      builder.pending.push(:both(builder.latest()))
    } else if eat_keyword(edit input, "or") {
      builder.finish_group()
      builder.pending.push(:either(builder.latest()))
    } else {
      break
    }
  }

  if not input.is_at_end() {
    fail input.error("expected an operator or the end of the query")
  }

  builder.finish_group()
  if not builder.pending.is_empty() { fail input.error("expected )") }

  Query { steps: builder.steps }
}
