test "operators have their usual meaning and precedence" (a: Bool, b: Bool, c: Bool) {
  values = [a, b, c]
  expect parse("a or b and c").outcome(values) == (a or (b and c))
  expect parse("a and b or c").outcome(values) == ((a and b) or c)
  expect parse("(a or b) and c").outcome(values) == ((a or b) and c)
  expect parse("not a and b or not not c").outcome(values) == ((not a and b) or c)
  expect parse("not (a and b) and c").outcome(values) == (not (a and b) and c)
  expect parse("a xor b and c").outcome(values) == (a != (b and c))
  expect parse("a or b xor c").outcome(values) == (a or (b != c))
  expect parse("a xor b xor c").outcome(values) == ((a != b) != c)
}

test "C's symbols mean what the words do" {
  expect parse("!a&&(b||c^d)") == parse("not a and (b or c xor d)")
}

test "a name that's written twice is one condition" {
  expect parse("b and a or not b and gear.up").conditions == ["b", "a", "gear.up"]
}

test "a name may begin with an operator's word" {
  expect parse("notice and order or android").conditions == ["notice", "order", "android"]
}

test "a mistake is refused, with its column" {
  expect parse("") fails scan.ParseError { column: 1, .. }
  expect parse("a and") fails scan.ParseError { column: 6, .. }
  expect parse("a and or b") fails scan.ParseError { column: 7, .. }
  expect parse("a b") fails scan.ParseError { column: 3, .. }
  expect parse("a & b") fails scan.ParseError { column: 3, .. }
  expect parse("(a or b") fails scan.ParseError { column: 8, .. }
  expect parse("a or true") fails scan.ParseError { column: 6, .. }
  expect parse("a or 1") fails scan.ParseError { column: 6, .. }
}

test "deep nesting is refused before it overflows the stack" {
  expect parse("not (".repeat(400) + "a" + ")".repeat(400)).outcome([true])
  expect parse("(".repeat(100_000)) fails scan.ParseError {
    message: "the expression is nested too deeply",
    ..,
  }
}

test "a condition decides when flipping it alone changes the outcome" {
  warning = parse("a and (b or c)")
  expect warning.deciding_conditions([true, true, false]) == [0, 1]
  expect warning.deciding_conditions([true, false, false]) == [1, 2]
  expect warning.deciding_conditions([false, false, false]) == []
  expect parse("a or a and b").deciding_conditions([true, true]) == [0]
}

test "a `^` beside an `and` is refused, at whichever of them comes second" {
  (text, column) = each(
    ("armed && left ^ right", 15),
    ("a ^ b and c", 7),
    ("a || !(b ^ (c) and a)", 16),
    ("a && b xor c ^ d", 14),
    ("a ^ (b || c) && d", 14),
  )

  expect parse(text) fails scan.ParseError { .. }
  _ = parse(text) catch e {
    expect e.column == column and e.message.contains("parentheses")
  }
}

test "parentheses or an `or` keep a `^` and an `and` apart" {
  expect parse("armed && (left ^ right)") == parse("armed and (left xor right)")
  expect parse("(a && b) ^ c") == parse("a and b xor c")
  expect parse("a && b || b ^ c or a and b xor c") == parse("a and b or b xor c or a and b xor c")
}

// An expression as it's written, with no precedence: `first`, and then each link in turn.
data Chain { first: Operand, links: Links }
type Links = List<Link> where it.size <= 5
data Link { joint: Joint, operand: Operand }
data Operand { is_negated: Bool, body: Body }
type Body = a | b | c | parenthesized(Chain)

// Of two joints, the one with the lower rank is the looser. To C, each is its `symbol`.
table Joint  | text: Str | rank: Int | symbol: Str | rank_in_c: Int {
  or_word    | "or"      | 1         | "||"        | 1
  or_symbol  | "||"      | 1         | "||"        | 1
  xor_word   | "xor"     | 2         | "^"         | 3
  xor_symbol | "^"       | 2         | "^"         | 3
  and_word   | "and"     | 3         | "&&"        | 2
  and_symbol | "&&"      | 3         | "&&"        | 2
}

fn Chain.text(self, is_c: Bool) -> Text {
  var text = @first.text(is_c)
  for link in @links {
    text.add(" {if is_c { link.joint.symbol } else { link.joint.text }} {link.operand.text(is_c)}")
  }

  text
}

fn Operand.text(self, is_c: Bool) -> Text {
  body: Text = match @body {
    :a => "a"
    :b => "b"
    :c => "c"
    :parenthesized(inner) => "({inner.text(is_c)})"
  }

  if @is_negated { "!{body}" } else { body }
}

// The conditions in `truths` are true, and the others are false.
fn Chain.value(self, truths: Str, is_c: Bool) -> Bool {
  at = @links.find_min_by(link => if is_c { link.joint.rank_in_c } else { link.joint.rank })
    else return @first.value(truths, is_c)

  left = Chain { first: @first, links: @links[..at] }.value(truths, is_c)
  right = Chain { first: @links[at].operand, links: @links[at + 1..] }.value(truths, is_c)
  match @links[at].joint {
    :or_word | :or_symbol => left or right
    :xor_word | :xor_symbol => left != right
    :and_word | :and_symbol => left and right
  }
}

fn Operand.value(self, truths: Str, is_c: Bool) -> Bool {
  @is_negated != match @body {
    :a => truths.has('a')
    :b => truths.has('b')
    :c => truths.has('c')
    :parenthesized(inner) => inner.value(truths, is_c)
  }
}

fn Chain.needs_parentheses(self) -> Bool {
  joints = @links.map(link => link.joint)
  operands = [@first] + @links.map(link => link.operand)
  joints
      .split_where(joint => joint is :or_word | :or_symbol)
      .any(piece => piece.has(:xor_symbol) and (piece.has(:and_word) or piece.has(:and_symbol)))
    or operands.any(each => each.body is :parenthesized(inner) and inner.needs_parentheses())
}

fn expect_meaning(parsed: Expression, chain: Chain, is_c: Bool) {
  for truths in ["", "a", "b", "c", "ab", "ac", "bc", "abc"] {
    values = parsed.conditions.map(name => truths.contains(name))
    expect parsed.outcome(values) == chain.value(truths, is_c)
  }
}

test "an expression with C's operators is read as C reads it, or refused" (chain: Chain) {
  parsed = parse(chain.text(is_c: true)) catch _ { return }
  expect_meaning(parsed, chain, is_c: true)
}

test "just those that need parentheses are refused, and the rest keep their precedence" (
  chain: Chain,
) {
  if chain.needs_parentheses() {
    expect parse(chain.text(is_c: false)) fails scan.ParseError { .. }
  } else {
    expect_meaning(parse(chain.text(is_c: false)), chain, is_c: false)
  }
}
