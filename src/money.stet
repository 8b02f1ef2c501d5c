// Amounts of money, which are always whole cents, and how people write them.

pub type Usd = Decimal(2)
pub type Cash = Usd where it >= 0
pub type Price = Usd where it > 0
type Multiple = Decimal(3)

pub fn dollars(amount: Usd) -> Text {
  if amount < 0 {
    "-${amount.abs().text().with_commas()}"
  } else {
    "${amount.text().with_commas()}"
  }
}

// One price as a multiple of another, such as x1.270.
pub fn ratio(price: Price, base: Price) -> Text {
  multiple = Multiple.from_ratio(price.units, base.units, :half_up) else return "vast"
  "x{multiple.text().with_commas()}"
}

// Reads a price such as 3, 2.50 or $1,000,000. A third decimal is refused even if it's a zero,
// since "500.000" isn't meant as 500.
pub fn read_price(text: Str) -> Price? {
  if text.cut('.').1 is some(decimals) and decimals.size > 2 { return none }

  Price.of(try Usd.read(try plain_digits(text.trim_prefix("$"))))
}

// Takes the commas out of an unsigned number. One that doesn't separate thousands is refused, since
// "2,50" isn't meant as 250, nor "0,500" as 500.
pub fn plain_digits(number: Str) -> Text? {
  digits = number.replace(",", "")
  if not digits.bytes.all(byte => byte.is_digit() or byte == '.') { return none }
  if number.has(',') and (digits.with_commas() != number or number.starts_with("0")) { return none }

  digits
}
