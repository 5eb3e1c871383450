// A part payment's amount, which she may type as a percentage of the fee.
import unicode
import ./entries { Number }

// `number` is what a field for amounts reads from the `text`. If it can't, `refusal` says why.
pub data TypedAmount { text: Text = "", number: Number? = none, refusal: Text = "" }

pub fn TypedAmount.of(amount: Number) -> TypedAmount {
  TypedAmount { text: "{amount}", number: amount }
}

pub fn TypedAmount.is_percentage(self) -> Bool { unicode.trim(@text).ends_with("%") }

pub fn TypedAmount.value(self, fee: Number?) -> Number? {
  if @is_percentage() { read_share(@text, fee) } else { @number }
}

type Percent = Decimal(6)

// A percentage is rounded down to the cent, and is none until there's a fee. It has a decimal point
// in every language.
fn read_share(typed: Str, fee: Number?) -> Number? {
  digits = try unicode.trim(typed).strip_suffix("%")
  percent = try Percent.read(try without_commas(unicode.trim(digits)))
  (try fee).mul_div_decimal(percent, Percent(100), :floor)
}

// Commas may mark thousands, but a slip such as 12,50 for 12.50 mustn't be taken for 1,250.
fn without_commas(number: Str) -> Text? {
  (whole, decimals) = number.cut_text(".")
  if whole.split_text(",")[1..].any(group => group.size != 3) { return none }
  digits = whole.replace(",", "")
  if decimals is some(rest) { "{digits}.{rest}" } else { digits }
}
