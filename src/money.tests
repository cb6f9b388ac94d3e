test read {
  "60000"                    => 60_000
  "5000.5"                   => 5000.50
  "-0.01"                    => -0.01
  "-0"                       => 0
  "000000000000000000000007" => 7
  "999999999999.99"          => 999_999_999_999.99
  "-999999999999.99"         => -999_999_999_999.99
}

test "anything but digits with up to two decimals isn't money" {
  expect read(each("", "-", "--1", "+1", "- 1", "1-", "(1)", "1,000", "1 000", "AED 1", "١٢"))
    is none
  expect read(each(".", ".5", "-.5", "1.", "1.500", "1.005", "1.2.3", "1e3", "1.e1", "1.5M"))
    is none
}

test "money is under a trillion" {
  expect read(each("1000000000000", "-1000000000000", "99999999999999999999999")) is none
}

test "every amount reads back as it's printed" (amount: Amount) {
  expect read("{amount}") == amount
}

test "a total is printed as an amount is, however large" (amount: Amount) {
  expect "{Total { fils: amount.units }}" == "{amount}"
  expect "{Total { fils: -10_000_000_000_000_000_005 }}" == "-100000000000000000.05"
}
