// Shows a number of thousandths, without the helpers that the program uses.
pub fn decimal(amount: Int) -> Text {
  "{if amount < 0 { "-" } else { "" }}{amount.abs() / 1_000}.{(amount.abs() % 1_000).zero_pad(3)}"
}
