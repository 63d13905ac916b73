expect parse_size("auto") == :auto
expect parse_size("200px") == :amount(200.0, :px)
expect parse_size("1.5fr") == :amount(1.5, :fr)
expect parse_size(".5in") == :amount(0.5, :inch)
expect parse_size("25%") == :amount(25.0, :percent)
expect parse_size("2rem") == :amount(2.0, :rem)
expect parse_size("1em") == :amount(1.0, :em)
expect parse_size("1e3em") == :amount(1000.0, :em)
expect parse_size("0") == :amount(0.0, :plain)
expect parse_size("minmax(150px,1fr)") == :minmax(150.0, :px, 1.0)
expect parse_size("minmax(0,.5fr)") == :minmax(0.0, :plain, 0.5)

test "each way to write a number goes with each unit" {
  unit = each(Unit.all)
  digits = each("250", "0250", "250.", "250.00", "2.5e2", ".25E+3", "25{"0".repeat(400)}e-399")
  expect parse_size("{digits}{unit.symbol}") == :amount(250.0, unit)
}

test "what isn't a size is refused" {
  word =
    each("", "px", ".", "-1px", "+1px", "1rf", "1PX", "1.2.3px", "1,5fr", "1e999px", "inf", "1e")
  expect parse_size(word) is none
}

test "a size reads back exactly as it's written" (number: F64, unit: Unit) {
  if not number.is_finite() { return }  // No drawing can give one.
  size = TrackSize.amount(number.abs(), unit)
  expect parse_size(size.word()) == size and size.word() == "{size}"
}

test "a floor reads back exactly as it's written" (floor: F64, unit: Unit, share: F64) {
  if not floor.is_finite() or not share.is_finite() { return }  // No drawing can give one.
  size = TrackSize.minmax(floor.abs(), unit, share.abs())
  expect parse_size(size.word()) == if unit == :fr { none } else { size }
}
