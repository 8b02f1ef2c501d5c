expect dollars(0.05) == "$0.05"
expect dollars(23698655.93) == "$23,698,655.93"
expect dollars(-1200) == "-$1,200.00"
expect ratio(3.00, 2.00) == "x1.500"
expect ratio(92233720368547758.07, 0.01) == "vast"

test "a price can be written in the usual ways" {
  expect read_price("3") == 3.00
  expect read_price("2.5") == 2.50
  expect read_price("$0.01") == 0.01
  expect read_price("$1,000,000.99") == 1000000.99
}

test "what isn't a positive number of whole cents is refused" {
  expect read_price(each("", "$", ".", "0", "0.00", "-1", "+1", "1.005", "1e3", "1.2.3", "ten"))
    is none
}

test "a comma only separates thousands" {
  expect read_price(each("2,50", ",100", "1,0000", "1.0,0", "1,000,")) is none
}

test "half a dollar with a decimal comma isn't read as $500" { expect read_price("0,500") is none }

test "a price is only read if its commas and its decimals are where the game prints them" {
  var texts: List<Text> = [""]
  for _ in 0..7 {
    texts = texts.flat_map(text => ["0", "1", ",", "."].map(next => "{text}{next}"))
    for text in texts {
      price = read_price(text) else continue
      (typed, printed) = (text.cut('.'), dollars(price))
      if text.has(',') { expect "${typed.0}" == printed.cut('.').0 }
      if typed.1 is some(decimals) { expect printed.last_bytes(2).starts_with(decimals) }
    }
  }
}

test "a price too large to count is refused" {
  expect read_price("92233720368547758.07") is not none
  expect read_price("92233720368547758.08") is none
}

test "a printed price reads back the same" (price: Price) {
  expect read_price(dollars(price)) == price
}
