test "sums carry, and differences borrow" {
  largest_word = Wide { low: u64.max_value() }
  expect largest_word.plus(one) == power_of_two(64)
  expect power_of_two(64).minus(one) == largest_word
}

test "numbers past 128 bits print in full" {
  expect zero.digits() == "0"
  expect power_of_two(128).plus(power_of_two(32)).digits()
    == "340282366920938463463374607436063178752"
}
