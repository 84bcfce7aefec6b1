// Ordinary fractions, for claims about what a Share is worth.
import ./entries { Percent }

pub spec data Fraction { top: Int, bottom: Int }

pub spec fn Fraction.of(whole: Int) -> Fraction { Fraction { top: whole, bottom: 1 } }

pub spec fn Fraction.plus(self, other: Fraction) -> Fraction {
  Fraction { top: @top * other.bottom + other.top * @bottom, bottom: @bottom * other.bottom }
}

pub spec fn Fraction.half(self) -> Fraction { Fraction { top: @top, bottom: 2 * @bottom } }

// A Percent's units are ten-thousandths.
pub spec fn Fraction.exceeds(self, percent: Percent) -> Bool {
  @top * 100 * 10_000 > percent.units * @bottom
}
