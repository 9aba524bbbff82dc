test "operators have their usual meaning and precedence" (a: Bool, b: Bool, c: Bool) {
  values = [a, b, c]
  expect parse("a or b and c").outcome(values) == (a or (b and c))
  expect parse("a and b or c").outcome(values) == ((a and b) or c)
  expect parse("(a or b) and c").outcome(values) == ((a or b) and c)
  expect parse("not a and b or not not c").outcome(values) == ((not a and b) or c)
  expect parse("not (a and b) and c").outcome(values) == (not (a and b) and c)
  expect parse("a xor b and c").outcome(values) == (a != (b and c))
  expect parse("a or b xor c").outcome(values) == (a or (b != c))
  expect parse("a xor b xor c").outcome(values) == ((a != b) != c)
}

test "C's symbols mean what the words do" {
  expect parse("!a&&(b||c^d)") == parse("not a and (b or c xor d)")
}

test "a name that's written twice is one condition" {
  expect parse("b and a or not b and gear.up").conditions == ["b", "a", "gear.up"]
}

test "a name may begin with an operator's word" {
  expect parse("notice and order or android").conditions == ["notice", "order", "android"]
}

test "a mistake is refused, with its column" {
  expect parse("") fails scan.ParseError { column: 1, .. }
  expect parse("a and") fails scan.ParseError { column: 6, .. }
  expect parse("a and or b") fails scan.ParseError { column: 7, .. }
  expect parse("a b") fails scan.ParseError { column: 3, .. }
  expect parse("a & b") fails scan.ParseError { column: 3, .. }
  expect parse("(a or b") fails scan.ParseError { column: 8, .. }
  expect parse("a or true") fails scan.ParseError { column: 6, .. }
  expect parse("a or 1") fails scan.ParseError { column: 6, .. }
}

test "deep nesting is refused before it overflows the stack" {
  expect parse("not (".repeat(400) + "a" + ")".repeat(400)).outcome([true])
  expect parse("(".repeat(100_000)) fails scan.ParseError {
    message: "the expression is nested too deeply",
    ..,
  }
}

test "a condition decides when flipping it alone changes the outcome" {
  warning = parse("a and (b or c)")
  expect warning.deciding_conditions([true, true, false]) == [0, 1]
  expect warning.deciding_conditions([true, false, false]) == [1, 2]
  expect warning.deciding_conditions([false, false, false]) == []
  expect parse("a or a and b").deciding_conditions([true, true]) == [0]
}

test "a `^` beside an `and` is refused, at whichever of them comes second" {
  (text, column) = each(
    ("armed && left ^ right", 15),
    ("a ^ b and c", 7),
    ("a || !(b ^ (c) and a)", 16),
    ("a && b xor c ^ d", 14),
    ("a ^ (b || c) && d", 14),
  )

  expect parse(text) fails scan.ParseError { .. }
  _ = parse(text) catch e {
    expect e.column == column and e.message.contains("parentheses")
  }
}

test "parentheses or an `or` keep a `^` and an `and` apart" {
  expect parse("armed && (left ^ right)") == parse("armed and (left xor right)")
  expect parse("(a && b) ^ c") == parse("a and b xor c")
  expect parse("a && b || b ^ c or a and b xor c") == parse("a and b or b xor c or a and b xor c")
}
