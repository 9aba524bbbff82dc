// The logic of one decision, such as `gear_up and (low or not flaps_set)`.
import scan

// A condition is known by its position in `conditions`. One that's written twice has one position.
pub type Expression { pub readonly conditions: List<Text>, root: Term }
  claim is_within(@root, @conditions.size)
  claim every later, name in @conditions {
    every earlier in 0..later { @conditions[earlier] != name }
  }

type Term = condition(Size) | negated(Term) | joined(Operator, List<Term>)

// These are in order of precedence, from the loosest to the tightest.
table Operator | word: Str | symbol: Str {
  either       | "or"      | "||"
  odd          | "xor"     | "^"
  both         | "and"     | "&&"
}

// The operators that have been read since the last `or`, within one pair of parentheses.
data Piece { has_caret: Bool = false, has_and: Bool = false }

const name_characters = ascii_set_where(c => c is 'a'..='z' | 'A'..='Z' | '0'..='9' | '_' | '.')

// Whether the term only mentions the first `count` conditions.
spec fn is_within(term: Term, count: Int) -> Bool {
  match term {
    :condition(position) => position < count
    :negated(inner) => is_within(inner, count)
    :joined(_, terms) => every inner in terms { is_within(inner, count) }
  }
}

proof fn stays_within(term: Term, count: Int, larger: Int) {
  require is_within(term, count) and count <= larger
  claim is_within(term, larger)

  match term {
    :condition(_) => {}
    :negated(inner) => stays_within(inner, count, larger)
    :joined(_, terms) => prove every inner in terms { is_within(inner, larger) } by {
      stays_within(inner, count, larger)
    }
  }
}

spec fn is_numbered(conditions: Map<Text, Size>) -> Bool {
  every _, position in conditions { position < conditions.size }
}

pub fn parse(text: Str) -> Expression {
  var input = scan.new(text), conditions = Map<Text, Size>(), piece = Piece {}
  root = parse_chain(edit input, edit conditions, edit piece, 0) catch TooDeep(_) {
    fail input.error("the expression is nested too deeply")
  }

  if input.skip_to_token() is not none { fail input.error("expected `and`, `or` or `xor`") }
  Expression { conditions: conditions.keys(), root }
}

// Parses terms that are joined by the operator at this level of precedence, or by tighter ones.
fn parse_chain(
  edit input: scan.Scanner,
  edit conditions: Map<Text, Size>,
  edit piece: Piece,
  level: Size,
) -> Term {
  max_depth 1999  // This keeps the stack from overflowing. Each parenthesis takes four levels.
  proved require is_numbered(conditions)
  claim is_numbered(conditions) and conditions.size >= old conditions.size
  claim if succeeds { is_within(result, conditions.size) }

  operator = Operator.all.get(level) else return parse_operand(edit input, edit conditions)
  var terms: List<Term> = [parse_chain(edit input, edit conditions, edit piece, level + 1)]
  while eat_operator(edit input, edit piece, operator) {
    invariant every term in terms { is_within(term, conditions.size) }

    spec count = conditions.size
    next = parse_chain(edit input, edit conditions, edit piece, level + 1)
    prove every term in terms { is_within(term, conditions.size) } by {
      stays_within(term, count, conditions.size)
    }

    terms.push(next)
  }

  if terms.size == 1 { terms.remove(0) } else { :joined(operator, terms) }
}

// Consumes the operator if it comes next, and returns whether it did.
fn eat_operator(edit input: scan.Scanner, edit piece: Piece, operator: Operator) -> Bool {
  _ = input.skip_to_token()
  start = input.offset()
  is_symbol = input.eat_token(operator.symbol)
  if not is_symbol and not input.eat_keyword(operator.word, name_characters) { return false }

  match operator {
    :either => piece = Piece {}
    :odd => if is_symbol { piece.has_caret = true }
    :both => piece.has_and = true
  }

  // In C, `^` is the tighter of the two, so a pasted decision would be taken for another.
  if piece.has_caret and piece.has_and {
    fail input.error_at(start, "add parentheses where `^` is mixed with `&&` or `and`")
  }

  true
}

fn parse_operand(edit input: scan.Scanner, edit conditions: Map<Text, Size>) -> Term {
  proved require is_numbered(conditions)
  claim is_numbered(conditions) and conditions.size >= old conditions.size
  claim if succeeds { is_within(result, conditions.size) }

  var is_negated = false
  while input.eat_keyword("not", name_characters) or input.eat_token("!") {
    is_negated = not is_negated
  }

  term = if input.eat_token("(") {
    var piece = Piece {}
    inner = parse_chain(edit input, edit conditions, edit piece, 0)
    input.expect_token(")")
    inner
  } else {
    parse_condition(edit input, edit conditions)
  }

  if is_negated { :negated(term) } else { term }
}

fn parse_condition(edit input: scan.Scanner, edit conditions: Map<Text, Size>) -> Term {
  _ = input.skip_to_token()
  start = input.offset()
  name = input.eat_word(name_characters)

  // A constant would otherwise be taken for a condition, which no test could ever vary.
  is_constant = name.is_empty() or name[0].is_digit() or name == "true" or name == "false"
  if is_constant or Operator.all.any(operator => operator.word == name) {
    fail input.error_at(start, "expected the name of a condition")
  }

  next_position = conditions.size
  :condition(conditions.get_or_insert(name, next_position))
}

// What a term means. Only claims use this.
spec fn is_true(term: Term, values: [Bool]) -> Bool {
  match term {
    :condition(position) => values.get(position) == true
    :negated(inner) => not is_true(inner, values)
    :joined(operator, terms) => {
      true_terms = terms.count(inner => is_true(inner, values))
      match operator {
        :either => true_terms > 0
        :odd => true_terms % 2 == 1
        :both => true_terms == terms.size
      }
    }
  }
}

pub spec fn Expression.holds(self, values: [Bool]) -> Bool { is_true(@root, values) }

// Whether flipping this condition, and no other, would change the outcome.
pub spec fn Expression.is_decided_by(self, values: [Bool], position: Size) -> Bool {
  position < values.size
    and @holds(values) != @holds(values.with_item_at(position, not values[position]))
}

fn Term.evaluate(self, values: [Bool]) -> Bool {
  proved require is_within(self, values.size)
  claim result == is_true(self, values)

  match self {
    :condition(position) => values[position]
    :negated(term) => not term.evaluate(values)
    :joined(:either, terms) => terms.any(term => term.evaluate(values))
    :joined(:odd, terms) => terms.count(term => term.evaluate(values)) % 2 == 1
    :joined(:both, terms) => terms.all(term => term.evaluate(values))
  }
}

// `values` has a value for each of the conditions, in their order.
pub fn Expression.outcome(self, values: [Bool]) -> Bool {
  require values.size == @conditions.size
  claim result == @holds(values)

  @root.evaluate(values)
}

// Returns the same values, apart from the one at `position`.
pub fn flipped(values: [Bool], position: Size) -> List<Bool> {
  require position < values.size
  claim result.size == values.size
  claim every at in 0..values.size { (result[at] != values[at]) == (at == position) }

  var others = copy values
  others[position] = not values[position]
  others
}

// Returns the position of each condition that would change the outcome if it alone were flipped.
pub fn Expression.deciding_conditions(self, values: [Bool]) -> List<Size> {
  require values.size == @conditions.size
  claim every position: Size { result.has(position) == @is_decided_by(values, position) }

  outcome = @outcome(values)
  var deciding = List<Size>()
  for position in 0..values.size {
    if @outcome(flipped(values, position)) != outcome { deciding.push(position) }
  }

  deciding
}
