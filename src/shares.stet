// A share of a bird's genes. Each generation halves it, so it's an exact fraction over a power of
// two, and no rounding can bring a pair under the limit however deep the tree is.
import big { Nat }
import ./entries { Limit, Percent }
import ./fractions { Fraction }

// How many of a Percent's units make 100%.
const units_in_whole: u64 = 1_000_000

pub type Share { numerator: Nat, halvings: Size }

pub spec fn Share.equals(self, fraction: Fraction) -> Bool {
  opaque
  fraction.bottom > 0
    and @numerator.value() * fraction.bottom == fraction.top * big.power(2, @halvings)
}

pub fn Share.zero() -> Share {
  claim result.equals(Fraction.of(0))

  Share { numerator: Nat.zero(), halvings: 0 }
}

pub fn Share.whole() -> Share {
  claim result.equals(Fraction.of(1))

  Share { numerator: Nat.from_u64(1), halvings: 0 }
}

pub fn Share.is_zero(self) -> Bool { @numerator.is_zero() }

pub fn Share.half(self) -> Share {
  claim every x: Fraction {
    if @equals(x) { result.equals(x.half()) }
  }

  Share { ..self, halvings: @halvings + 1 }
}

pub fn Share.plus(self, other: Share) -> Share {
  claim every x: Fraction, y: Fraction {
    if @equals(x) and other.equals(y) { result.equals(x.plus(y)) }
  }

  halvings = max(@halvings, other.halvings)
  Share { numerator: @scaled_to(halvings).add(other.scaled_to(halvings)), halvings }
}

// Returns -1, 0 or 1 as this share is less than, equal to or more than the other.
pub fn Share.compare(self, other: Share) -> Int {
  halvings = max(@halvings, other.halvings)
  @scaled_to(halvings).compare(other.scaled_to(halvings))
}

fn Share.scaled_to(self, halvings: Size) -> Nat {
  require halvings >= @halvings
  claim every x: Fraction {
    if @equals(x) { result.value() * x.bottom == x.top * big.power(2, halvings) }
  }

  proof big.exponents_add(2, @halvings, halvings - @halvings)
  @numerator.shl(halvings - @halvings)
}

pub spec fn Share.exceeds(self, limit: Limit) -> Bool {
  @numerator.value() * 100 * 10_000 > limit.units * big.power(2, @halvings)
}

pub fn Share.is_above(self, limit: Limit) -> Bool {
  claim result == @exceeds(limit)
  claim every x: Fraction {
    if @equals(x) { result == x.exceeds(limit) }
  }

  @units_before_halving().compare(Nat.from_u64(u64(limit.units)).shl(@halvings)) > 0
}

// Rounds down, so that "at least" stays true.
pub fn Share.percent(self) -> Percent {
  claim every x: Fraction {
    if @equals(x) {
      result.units * x.bottom <= x.top * 100 * 10_000 < (result.units + 1) * x.bottom
    }
  }

  units = @units_before_halving().shr(@halvings).to_u64() else panic("a share is at most 200%")
  prove every x: Fraction {
    if @equals(x) {
      units * x.bottom <= x.top * 100 * 10_000 < (units + 1) * x.bottom
    }
  } by {
    rounds_alike(
      @numerator.value() * 1_000_000,
      big.power(2, @halvings),
      x.top * 1_000_000,
      x.bottom,
    )
  }

  Percent.units(Int(units))
}

// Equal fractions round down to the same number.
proof fn rounds_alike(a: Int, b: Int, c: Int, d: Int) {
  require a >= 0, b > 0, d > 0, a * d == c * b
  claim a / b * d <= c < (a / b + 1) * d
}

fn Share.units_before_halving(self) -> Nat { @numerator.mul(Nat.from_u64(units_in_whole)) }
