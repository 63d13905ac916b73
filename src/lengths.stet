// Turns the numbers in sizes into integers, so that adding up a million tracks loses nothing, and
// an edge that lies on half a pixel is really rounded up.
import ./settings { Pixels, Settings, largest_setting }
import ./sizes { Unit }

// Lengths are counted in ticks. With the factors 9 and 127, a point and a millimeter are whole
// numbers of them. A size loses less than one, so a billion lose under a thousandth of a pixel.
pub const ticks_per_pixel = 9 * 127 * 1_000_000_000

// This stands for any length whose pixels an Int can't count.
pub const too_long: i128 = (i128(Int.max_value()) + 1) * ticks_per_pixel

pub type Ticks = i128 where 0 <= it <= too_long

// Returns the length of a fixed size. A percentage is of `room`.
pub fn fixed_length(number: F64, unit: Unit, room: Pixels, settings: Settings) -> Ticks {
  require unit != :fr

  Decimal { digits, exponent } = decimal_of(number)
  length = i128(digits) * ticks_in(unit, room, settings)
  if length == 0 { return 0 }
  if exponent <= 0 { return min(without_digits(length, -exponent), too_long) }
  power = powers_of_ten.get(exponent) else return too_long
  min(length.checked_mul(power) else too_long, too_long)
}

type UnitLength = Int where 0 <= it <= largest_setting * ticks_per_pixel

fn ticks_in(unit: Unit, room: Pixels, settings: Settings) -> UnitLength {
  require unit != :fr

  match unit {
    :plain | :px => ticks_per_pixel
    :inch => settings.pixels_per_inch * ticks_per_pixel
    :pt => settings.pixels_per_inch * (ticks_per_pixel / 72)
    :cm => settings.pixels_per_inch * (ticks_per_pixel * 100 / 254)
    :mm => settings.pixels_per_inch * (ticks_per_pixel * 10 / 254)
    :em | :rem => settings.font_size * ticks_per_pixel
    :ch => settings.font_size * (ticks_per_pixel / 2)
    :vw => settings.width * (ticks_per_pixel / 100)
    :vh => settings.height * (ticks_per_pixel / 100)
    :percent => room * (ticks_per_pixel / 100)
    :fr => never
  }
}

// Rounds to the nearest pixel, halves up.
pub fn rounded(length: Ticks) -> i128 { (length + ticks_per_pixel / 2) / ticks_per_pixel }

// A weight times a drawing's length has to fit in an i128.
pub type Weight = i128 where 0 <= it < 100_000_000_000_000_000_000

// Returns integers in the same proportions as some numbers of fr. The largest has 20 digits, and
// the digits of the others that lie beyond those are too small to move an edge.
pub fn weights_of(shares: [F64]) -> List<Weight> {
  decimals = shares.map(share => decimal_of(share).padded())
  top = decimals.max_by(decimal => decimal.exponent) else return []
  decimals.map(each => without_digits(i128(each.digits) * 1000, top.exponent - each.exponent))
}

// A number as it's drawn: 0.1 is one tenth, and not the float that's nearest to it.
data Decimal { digits: Digits, exponent: Exponent }

type Digits = Int where 0 <= it < 100_000_000_000_000_000
type Exponent = Int where lowest_exponent <= it <= 400

const lowest_exponent = -500

fn decimal_of(number: F64) -> Decimal {
  if number == 0.0 { return Decimal { digits: 0, exponent: 0 } }
  if number.decimal_digits() is some((digits, exponent)) and digits > 0 {
    return Decimal { digits, exponent }
  }

  panic("a size's number is finite, and has no minus sign")
}

// Writes the number with 17 digits, so that a larger number never has a lower exponent.
fn Decimal.padded(self) -> Decimal {
  if @digits == 0 { return Decimal { digits: 0, exponent: lowest_exponent } }
  var digits = @digits, exponent = @exponent
  for _ in 0..16 {
    if digits < 10_000_000_000_000_000 { (digits, exponent) = (digits * 10, exponent - 1) }
  }

  Decimal { digits, exponent }
}

type Power = i128 where it >= 1

// These are all that an i128 holds.
const powers_of_ten: List<Power> = List.filled_by(39, power_of_ten)

fn power_of_ten(exponent: Size) -> Power {
  i128(10.pow(exponent / 3)) * 10.pow((exponent + 1) / 3) * 10.pow((exponent + 2) / 3)
}

// Drops a number's last `count` digits.
fn without_digits(number: i128, count: Size) -> i128 {
  if powers_of_ten.get(count) is some(power) { number / power } else { 0 }
}
