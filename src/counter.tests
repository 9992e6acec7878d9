const range = Range { first: 1, last: 6 }

test "the numbers between two others are those that a ticking counter shows" {
  from = each(1..=6)
  to = each(1..=6)
  var shown = List<Int>(), number = from % 6 + 1
  while number != to {
    shown.push(number)
    number = number % 6 + 1
  }

  var listed = List<Int>()
  for span in range.between(from, to) {
    for inside in span.low..=span.high { listed.push(inside) }
  }

  expect listed == shown
  expect range.count_between(from, to) == shown.size
}

expect guess_range(4, false) == Range { first: 1, last: 9999 }
expect guess_range(1, true) == Range { first: 0, last: 9 }
expect guess_range(18, false).last == 999_999_999_999_999_999

test "a switch's own rule wins" {
  rules = ["A=0-255", "1-999"].map(text => RangeRule.parse(text) else panic("the rule is valid"))
  expect given_range(rules, "A") == Range { first: 0, last: 255 }
  expect given_range(rules, "B") == Range { first: 1, last: 999 }
  expect given_range(rules[..1], "B") is none
}

test "a rule needs a range of at least two numbers" {
  expect RangeRule.parse(each("", "9", "5-5", "9-1", "-1-5", "A=", "1-1000000000000000000")) is none
}
