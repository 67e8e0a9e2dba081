// Exact amounts of money, and how they're read and shown.

pub type Money = Decimal(2)

// One row's amount. Fifteen digits are all that a spreadsheet keeps exactly.
pub type Amount = Money where -9_999_999_999_999.99 <= it <= 9_999_999_999_999.99

// How far off a combination can be and still count as a near miss.
pub type Tolerance = Money where 0 <= it <= 9_999_999_999_999.99

// Reads an amount such as 1234.5, -80 or 1,234.50. It refuses whatever could mean something else in
// another country, such as 1.500 or 12,50, and it never rounds.
pub fn parse(text: Str) -> Amount? {
  (whole, fraction) = text.trim_prefix("-").cut('.')
  if fraction is some(places) and not (is_digits(places) and places.size <= 2) { return none }
  if not is_digits(whole) and not is_in_thousands(whole) { return none }
  Amount.of(try Money.read(text.replace(",", "")))
}

pub fn show(amount: Money) -> Text { amount.text().with_commas() }

// Puts a receipt less its items in words.
pub fn show_gap(difference: Money) -> Text { "paid {show_difference(difference)}" }

pub fn show_difference(difference: Money) -> Text { show_net(difference.units) }

// Puts a total of differences in words. Over many exports, it can outgrow Money.
pub fn show_net(cents: i128) -> Text {
  size = "{cents.abs() / 100}.{Int(cents.abs() % 100).zero_pad(2)}".with_commas()
  if cents == 0 { size } else if cents < 0 { "{size} short" } else { "{size} over" }
}

fn is_digits(text: Str) -> Bool {
  not text.is_empty() and text.bytes.all(byte => byte.is_digit())
}

fn is_in_thousands(text: Str) -> Bool {
  (first, some(rest)) = text.cut(',') else return false
  is_digits(first)
    and first.size <= 3
    and not first.starts_with("0")
    and rest.split(',').all(group => is_digits(group) and group.size == 3)
}
