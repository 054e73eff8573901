test "the flag stays up through a change of precision, padding and a failure" {
  var context = Context.new(3)
  third = context.divide(Number.parse("1"), Number.parse("3"))
  expect "{third}" == "0.333" and context.is_inexact

  context.precision = 9
  expect "{context.round(third, 5)}" == "0.33300"
  expect context.is_inexact
  expect context.round(third, 10) fails :too_many_digits
  expect context.is_inexact
}

test "an assay is rounded at each step, from its weighings to a fineness" {
  var context = Context.new(12)
  sample = context.subtract(Number.parse("15.2384"), Number.parse("14.9871"))
  expect "{sample}" == "0.2513" and not context.is_inexact

  ratio = context.divide(Number.parse("0.14712"), sample)
  expect "{ratio}" == "0.585435734182" and context.is_inexact

  per_thousand = context.multiply(ratio, Number.parse("1000"))
  expect "{per_thousand}" == "585.435734182"
  expect "{context.round(per_thousand, 1)}" == "585.4"
}

// README.md gives this example.
test "a precision with no digits to spare can round a fineness twice" {
  (precision, fineness) = each((12, "586.5"), (5, "586.6"))
  var context = Context.new(precision)
  ratio = context.divide(Number.parse("0.14740"), Number.parse("0.2513"))
  expect "{context.round(context.multiply(ratio, Number.parse("1000")), 1)}" == fineness
}

test "the flag stays up until it's cleared" {
  var context = Context.new(2)
  one = Number.parse("1")
  _ = context.add(one, Number.parse("0.01"))
  _ = context.add(one, one)
  expect context.is_inexact
  context.clear_inexact()
  _ = context.add(one, one)
  expect not context.is_inexact
}
