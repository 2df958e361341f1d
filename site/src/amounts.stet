// How money and units are written.
import ./tariff { Pence }

pub fn pounds(pence: Pence) -> Text {
  "{minus(pence)}£{(pence.abs() / 100).with_commas()}.{(pence.abs() % 100).zero_pad(2)}"
}

pub fn signed_pounds(pence: Pence) -> Text { "{plus(pence)}{pounds(pence)}" }

pub fn whole_pounds(pence: Pence) -> Text { "{minus(pence)}£{(pence.abs() + 50) / 100}" }

pub fn number(n: Int) -> Text { "{minus(n)}{n.abs().with_commas()}" }

pub fn signed_number(n: Int) -> Text { "{plus(n)}{number(n)}" }

pub fn kwh(units: Int) -> Text { "{number(units)} kWh" }

fn minus(n: Int) -> Str {
  if n < 0 { "−" } else { "" }
}

fn plus(n: Int) -> Str {
  if n > 0 { "+" } else { "" }
}

expect pounds(123_405) == "£1,234.05" and pounds(-5) == "−£0.05"
expect signed_pounds(250) == "+£2.50" and signed_pounds(0) == "£0.00"
expect whole_pounds(1250) == "£13" and whole_pounds(-1249) == "−£12"
expect kwh(-1200) == "−1,200 kWh" and signed_number(7) == "+7"
