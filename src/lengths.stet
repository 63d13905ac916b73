// Turns the numbers in sizes into integers, so that adding up a million tracks loses nothing, and
// an edge that lies on half a pixel is really rounded up.
import ./settings { Pixels, Settings, largest_setting }
import ./sizes { Unit }

// Lengths are counted in ticks. With the factors 9 and 127, a point and a millimeter are whole
// numbers of them. A size loses less than one, so a billion lose under a thousandth of a pixel.
pub const ticks_per_pixel = 9 * 127 * 1_000_000_000

// This stands for any length whose pixels an Int can't count.
pub const too_long: i128 = (i128(Int.max_value()) + 1) * ticks_per_pixel

pub type Ticks = i128 where 0 <= it <= too_long

// Returns the length of a fixed size. A percentage is of `room`.
pub fn fixed_length(number: F64, unit: Unit, room: Pixels, settings: Settings) -> Ticks {
  require unit != :fr

  Decimal { digits, exponent } = decimal_of(number)
  length = i128(digits) * ticks_in(unit, room, settings)
  if length == 0 { return 0 }
  if exponent <= 0 { return min(without_digits(length, -exponent), too_long) }
  power = powers_of_ten.get(exponent) else return too_long
  min(length.checked_mul(power) else too_long, too_long)
}

type UnitLength = Int where 0 <= it <= largest_setting * ticks_per_pixel

fn ticks_in(unit: Unit, room: Pixels, settings: Settings) -> UnitLength {
  require unit != :fr

  match unit {
    :plain | :px => ticks_per_pixel
    :inch => settings.pixels_per_inch * ticks_per_pixel
    :pt => settings.pixels_per_inch * (ticks_per_pixel / 72)
    :cm => settings.pixels_per_inch * (ticks_per_pixel * 100 / 254)
    :mm => settings.pixels_per_inch * (ticks_per_pixel * 10 / 254)
    :em | :rem => settings.font_size * ticks_per_pixel
    :ch => settings.font_size * (ticks_per_pixel / 2)
    :vw => settings.width * (ticks_per_pixel / 100)
    :vh => settings.height * (ticks_per_pixel / 100)
    :percent => room * (ticks_per_pixel / 100)
    :fr => never
  }
}

// Rounds to the nearest pixel, halves up.
pub fn rounded(length: Ticks) -> i128 { (length + ticks_per_pixel / 2) / ticks_per_pixel }

// A weight times a drawing's length has to fit in an i128.
pub type Weight = i128 where 0 <= it < 100_000_000_000_000_000_000

// Returns integers in the same proportions as some numbers of fr. The largest has 20 digits, and
// the digits of the others that lie beyond those are too small to move an edge.
pub fn weights_of(shares: [F64]) -> List<Weight> {
  claim result.size == shares.size
  claim every at, share in shares {
    if share == 0.0 { result[at] == 0 }
  }

  claim if shares.any(share => share > 0.0) { result.any(weight => weight > 0) }

  decimals = shares.map(share => padded_decimal_of(share))
  top = decimals.max_by(decimal => decimal.exponent) else return []
  decimals.map(each => without_digits(i128(each.digits) * 1000, top.exponent - each.exponent))
}

// A number as it's drawn: 0.1 is one tenth, and not the float that's nearest to it.
pub data Decimal { digits: Digits, exponent: Exponent }

type Digits = Int where 0 <= it < 100_000_000_000_000_000
type Exponent = Int where lowest_exponent <= it <= 400

const lowest_exponent = -500

pub fn decimal_of(number: F64) -> Decimal {
  claim (result.digits == 0) == (number == 0.0) and result.exponent >= -400

  if number == 0.0 { return Decimal { digits: 0, exponent: 0 } }
  if number.decimal_digits() is some((digits, exponent)) and digits > 0 {
    return Decimal { digits, exponent }
  }

  panic("a size's number is finite, and has no minus sign")
}

// Writes the number with 17 digits, so that a larger number never has a lower exponent.
fn padded_decimal_of(number: F64) -> Decimal {
  claim (result.digits == 0) == (number == 0.0)
  claim (result.exponent == lowest_exponent) == (number == 0.0)

  if number == 0.0 { return Decimal { digits: 0, exponent: lowest_exponent } }
  decimal = decimal_of(number)
  var digits = decimal.digits, exponent = decimal.exponent
  for step in 0..16 {
    invariant digits > 0 and decimal.exponent - step <= exponent <= decimal.exponent

    if digits < 10_000_000_000_000_000 { (digits, exponent) = (digits * 10, exponent - 1) }
  }

  Decimal { digits, exponent }
}

type Power = i128 where it >= 1

// These are all that an i128 holds.
const powers_of_ten: List<Power> = List.filled_by(39, power_of_ten)

fn power_of_ten(exponent: Size) -> Power {
  var power: Power = 1
  for _ in 0..exponent {
    power = power.checked_mul(10) else panic("the power fits in an i128")
  }

  power
}

// Drops a number's last `count` digits.
fn without_digits(number: i128, count: Size) -> i128 {
  require number >= 0

  claim 0 <= result <= number and (count > 0 or result == number)

  if powers_of_ten.get(count) is some(power) { number / power } else { 0 }
}
