// Reads a part payment's amount, which she may type as a percentage of the fee. That's not a
// number, so its field holds plain text. `mark` is her language's decimal mark.
import unicode
import ./entries { Number }

type Percent = Decimal(6)

// A percentage is rounded down to the cent, and is none until there's a fee.
pub fn read_amount(typed: Str, fee: Number?, mark: Str) -> Number? {
  text = unicode.trim(typed)
  digits = text.strip_suffix("%") else return Number.read(try respell(text, mark))
  percent = try Percent.read(try respell(unicode.trim(digits), mark))
  (try fee).mul_div_decimal(percent, Percent(100), :floor)
}

pub fn write_amount(amount: Number, mark: Str) -> Text { "{amount}".replace(".", mark) }

// Thousands may be marked, but a slip such as 12,50 for 12.50 mustn't be taken for 1,250.
fn respell(number: Str, mark: Str) -> Text? {
  separator = if mark == "," { "." } else { "," }
  (whole, decimals) = number.cut_text(mark)
  if whole.split_text(separator)[1..].any(group => group.size != 3) { return none }
  digits = whole.replace(separator, "")
  if decimals is some(rest) { "{digits}.{rest}" } else { digits }
}
