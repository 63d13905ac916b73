// A slow, plain reading of README.md's rules for measuring, which shares no code with the package.
// It works in exact fractions.
import big { Integer }
import gridareas { TrackSize, Unit }

pub data Given { width: Int, height: Int, gaps: (Int, Int), font: Int, inch: Int }

pub data Fraction { top: Integer, bottom: Integer }

pub fn ratio(top: Int, bottom: Int = 1) -> Fraction {
  Fraction { top: Integer.from_int(top), bottom: Integer.from_int(bottom) }
}

pub fn Fraction.plus(self, other: Fraction) -> Fraction {
  if @bottom == other.bottom {
    return Fraction { top: @top.add(other.top), bottom: @bottom }
  }

  Fraction {
    top: @top.mul(other.bottom).add(other.top.mul(@bottom)),
    bottom: @bottom.mul(other.bottom),
  }
}

fn Fraction.minus(self, other: Fraction) -> Fraction { @plus(other.times(ratio(-1))) }

fn Fraction.times(self, other: Fraction) -> Fraction {
  Fraction { top: @top.mul(other.top), bottom: @bottom.mul(other.bottom) }
}

fn Fraction.over(self, other: Fraction) -> Fraction {
  @times(Fraction { top: other.bottom, bottom: other.top })
}

// Returns none if it's too large for an Int.
pub fn Fraction.rounded(self) -> Int? {
  Fraction { top, bottom } = @plus(ratio(1, 2))
  (try top.magnitude.div_rem(bottom.magnitude)).quotient.to_integer().to_int()
}

fn total(fractions: [Fraction]) -> Fraction {
  var sum = ratio(0)
  for each in fractions { sum = sum.plus(each) }
  sum
}

// Reads the number from the digits that it's drawn with.
fn exactly(number: F64) -> Fraction {
  written = number.without_exponent()
  digits = big.Nat.parse_decimal(written.replace(".", "")) else panic("{written} has only digits")
  places = (written.cut('.').1 else "").size
  Fraction { top: digits.to_integer(), bottom: Integer.from_int(10).pow(places) }
}

fn pixels(number: F64, unit: Unit, room: Int, given: Given) -> Fraction {
  exactly(number).times(match unit {
    :plain | :px => ratio(1)
    :inch => ratio(given.inch)
    :pt => ratio(given.inch, 72)
    :cm => ratio(given.inch).over(ratio(254, 100))
    :mm => ratio(given.inch).over(ratio(254, 10))
    :em | :rem => ratio(given.font)
    :ch => ratio(given.font, 2)
    :vw => ratio(given.width, 100)
    :vh => ratio(given.height, 100)
    :percent => ratio(room, 100)
    :fr => panic("a share isn't fixed")
  })
}

// `edges` has each track's start and end, unrounded, and means nothing unless they fit.
pub data PlainAxis { needs: Fraction, edges: List<(Fraction, Fraction)> }

pub fn plain_axis(sizes: [TrackSize], length: Int, gap: Int, given: Given) -> PlainAxis {
  gaps = gap * (sizes.size - 1)
  room = max(length - gaps, 0)
  var floors = List<Fraction>(), shares = List<Fraction>()
  for size in sizes {
    (floor, share) = match size {
      :auto => (ratio(0), ratio(1))
      :amount(number, :fr) => (ratio(0), exactly(number))
      :amount(number, unit) => (pixels(number, unit, room, given), ratio(0))
      :minmax(number, unit, share) => (pixels(number, unit, room, given), exactly(share))
    }

    floors.push(floor)
    shares.push(share)
  }

  var edges = List<(Fraction, Fraction)>(), start = ratio(0)
  for track in shared_out(ratio(room), floors, shares) {
    edges.push((start, start.plus(track)))
    start = start.plus(track).plus(ratio(gap))
  }

  PlainAxis { needs: total(floors).plus(ratio(gaps)), edges }
}

fn shared_out(room: Fraction, floors: [Fraction], shares: [Fraction]) -> List<Fraction> {
  all = List.filled_by(floors.size, at => at)
  var sharing = all.filter(at => not shares[at].top.is_zero())
  loop {
    rest = room.minus(total(all.filter(at => not sharing.has(at)).map(at => floors[at])))
    weight = total(sharing.map(at => shares[at]))
    lengths = all.map(at => {
      if sharing.has(at) { rest.times(shares[at]).over(weight) } else { floors[at] }
    })

    still = sharing.filter(at => lengths[at].minus(floors[at]).top.sign() >= 0)
    if still == sharing { return lengths }
    sharing = still
  }
}
