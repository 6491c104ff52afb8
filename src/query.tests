fn step_text(query: Query, at: Size) -> Text {
  match query.steps[at] {
    :comparison(Comparison { marker, relation: :equals, name }) => "{marker}:{name}"
    :comparison(Comparison { marker, relation: :has, name }) => "{marker}[{name}]"
    :negation(operand) => "~{step_text(query, operand)}"
    :both(left, right) => "({step_text(query, left)} & {step_text(query, right)})"
    :either(left, right) => "({step_text(query, left)} | {step_text(query, right)})"
  }
}

// Returns the query with every grouping shown, or else where and why it was refused.
fn parsed(text: Str) -> Text {
  query = parse(text) catch e { return "{e.column}: {e.message}" }
  step_text(query, query.steps.size - 1)
}

test "not binds tightest, then and, then or" {
  expect parsed("a=1 or b=2 and not c=3 or d=4") == "((a:1 | (b:2 & ~c:3)) | d:4)"
  expect parsed("not a=1 and b=2 and c=3") == "((~a:1 & b:2) & c:3)"
  expect parsed("not (a=1 or b=2) and (c=3)") == "(~(a:1 | b:2) & c:3)"
  expect parsed("a=1 or not not(b!=2 or c=3)") == "(a:1 | ~~(~b:2 | c:3))"
}

test "keywords are whole words, in either case" {
  expect parsed(" NOT notch = A\tAnd\norder!=T ") == "(~notch:A & ~order:T)"
  expect parsed("noté=A") == "noté:A"
}

test "a name may have punctuation, and anything at all in quotes" {
  expect parsed("chr1:1042=A/T") == "chr1:1042:A/T"
  expect parsed(`"not"="a (b)" or "5"" end"=x`) == `(not:a (b) | 5" end:x)`
}

test "a mistake in a query is reported with its column" {
  expect parsed("") == "1: expected a marker"
  expect parsed("a") == "2: expected = or != or has"
  expect parsed("a=") == "3: expected a variant"
  expect parsed(`a=""`) == "5: expected a variant"
  expect parsed(`a=" "`) == "6: expected a variant"
  expect parsed("a==1") == "3: expected a variant"
  expect parsed("a=1 and") == "8: expected a marker"
  expect parsed("a=1 b=2") == "5: expected an operator or the end of the query"
  expect parsed("(a=1") == "5: expected )"
  expect parsed("a=1 or b=2)") == "11: there's no ( for this )"
  expect parsed(`a="1`) == "5: expected a closing quote"
}

test "a missing call isn't something to compare with" {
  expect parsed("a=NA") == "3: NA is a missing call, and not a variant"
  expect parsed(`a=" NA"`) == "3: NA is a missing call, and not a variant"
  expect parsed("a != ?") == "6: ? is a missing call, and not a variant"
}

test "an unread allele, or a call that has one, isn't something to compare with" {
  expect parsed("a=?/?") == "3: ?/? is a missing call, and not a variant"
  expect parsed("a!=.") == "4: . is a missing call, and not a variant"
  expect parsed("a has .") == "7: . is a missing call, and not an allele"
  expect parsed("a has /") == "7: / is a missing call, and not an allele"
  expect parsed(`a!=". / T"`) == "4: . / T is a half-read call, and not a variant"
  expect parsed("a has A/") == "7: A/ is a half-read call, and not an allele"
}

test "has stands wherever = may, in either case" {
  expect parsed("a has 1 or not b HAS 2 and (c Has 3)") == "(a[1] | (~b[2] & c[3]))"
  expect parsed(`"ssr 2"has" 152 ""bp"" "`) == `ssr 2[152 "bp"]`
}

test "has is only a keyword after a marker" {
  expect parsed("has has has or not has=has and has != HAS") == "(has[has] | (~has:has & ~has:HAS))"
  expect parsed("and has or or or has not") == "(and[or] | or[not])"
  expect parsed("not has A") == "9: expected = or != or has"
  expect parsed(each("a hash", `a "has" A`, "a not has A")) == "3: expected = or != or has"
}

test "an allele is refused as a variant is, and for a slash" {
  expect parsed(each("a has", "a has=A")) == "6: expected an allele"
  expect parsed(`a has " "`) == "10: expected an allele"
  expect parsed(`a has " NA"`) == "7: NA is a missing call, and not an allele"
  expect parsed("a has ?") == "7: ? is a missing call, and not an allele"
  expect parsed("a has {each("A/T", `"A / T"`)}")
    == "7: an allele can't have a / in it, so ask for each one by itself"
}

test "a query's nesting has no limit" {
  depth = 100_000
  expect parse("{"not (".repeat(depth)}a=1{")".repeat(depth)}").steps.size == depth + 1
}

test "no text makes the parser panic" (text: Text) { _ = parsed(text) }
