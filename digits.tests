test "the count of digits changes at each power of ten" {
  n = each(1..=18)
  expect power_of_ten(n) == 10.pow(n)
  expect count_digits(10.pow(n - 1)) == n and count_digits(10.pow(n) - 1) == n
}

test "the count of digits is right at both ends of each bit width" {
  lowest = 1 << each(0..=59)
  n = each(0, lowest, min(lowest - 1 + lowest, 10.pow(18) - 1))
  expect count_digits(n) == "{n}".size
}

test "the count of wide digits changes at each power of ten" {
  n = each(1..=38)
  power = wide_power_of_ten(n)
  expect "{power}" == "1{"0".repeat(n)}"
  expect count_wide_digits(power - 1) == n and count_wide_digits(power) == n + 1
}

test "the count of wide digits is right at both ends of each bit width" {
  lowest = i128(1) << each(0..=126)
  n = each(i128(0), lowest, lowest - 1 + lowest)
  expect count_wide_digits(n) == "{n}".size
}

test "a magnitude has at most as many digits as it prints with" {
  power = 10.pow(each(0..=18))
  for n in power - 1..=min(power, 10.pow(18) - 1) {
    for count in 1..=18 { expect has_at_most(n, count) == ("{n}".size <= count) }
  }
}
