test "amounts are read exactly" {
  expect parse("1234.5") == 1234.50
  expect parse("-80") == -80.00
  expect parse("0.07") == 0.07
  expect parse("1,234,567.89") == 1_234_567.89
}

test "an amount that's unclear, too fine or too large is refused" {
  text = each(
    "",
    "-",
    "--5",
    "1.",
    ".5",
    "1.500",
    "0.005",
    "12,50",
    "0,500",
    "1.234,50",
    "1e3",
    "$5",
    "1234,567",
    "10000000000000",
  )
  expect parse(text) is none
}

test "what's shown reads back" (amount: Amount) { expect parse(show(amount)) == amount }
