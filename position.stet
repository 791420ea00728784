// Exact positions. Walls' lines can meet between whole coordinates, and rounding such a place could
// put it in a shadow.

import big { Integer }
import ./geometry { Place, Point }

// It's in lowest terms and its denominator is positive, so `==` compares values.
pub type Fraction { pub readonly numerator: Integer, pub readonly denominator: Integer }

Fraction is Equal

Fraction is Shown {
  fn text(self) -> Text {
    if @denominator.to_int() == 1 { "{@numerator}" } else { "{@numerator}/{@denominator}" }
  }
}

internal fn Fraction.new(numerator: Integer, denominator: Integer) -> Fraction {
  require denominator.sign() > 0
  claim result.denominator.value() > 0
  claim result.numerator.value() * denominator.value()
    == numerator.value() * result.denominator.value()

  common = numerator.magnitude.gcd(denominator.magnitude).to_integer()
  Fraction {
    numerator: divide_exactly(numerator, common),
    denominator: divide_exactly(denominator, common),
  }
}

fn divide_exactly(number: Integer, divisor: Integer) -> Integer {
  claim result.value() * divisor.value() == number.value()
  claim if number.value() > 0 and divisor.value() >= 0 { result.value() > 0 }

  division = number.div_rem_floor(divisor) else panic("a common divisor isn't zero")
  if not division.remainder.is_zero() { panic("a common divisor leaves no remainder") }
  division.quotient
}

fn Fraction.whole(number: Int) -> Fraction {
  Fraction { numerator: Integer.from_int(number), denominator: Integer.from_int(1) }
}

// Returns none unless it's a whole number.
pub fn Fraction.to_int(self) -> Int? {
  if @denominator.to_int() == 1 { @numerator.to_int() } else { none }
}

// The nearest float, for drawing.
pub fn Fraction.to_float(self) -> F64 {
  @numerator.divide_to_float(@denominator) else panic("a position is within a room")
}

pub data Position { x: Fraction, y: Fraction }

Position is Shown {
  fn text(self) -> Text { "({@x}, {@y})" }
}

internal spec fn Position.place(self) -> Place {
  Place {
    x: @x.numerator.value() * @y.denominator.value(),
    y: @y.numerator.value() * @x.denominator.value(),
    scale: @x.denominator.value() * @y.denominator.value(),
  }
}

pub fn Position.of(point: Point) -> Position {
  claim result.place() == point.place()

  Position { x: Fraction.whole(point.x), y: Fraction.whole(point.y) }
}

// Returns none unless both coordinates are whole numbers.
pub fn Position.to_point(self) -> Point? {
  claim if result is some(point) { point.place() == @place() }

  Point { x: try @x.to_int(), y: try @y.to_int() }
}

pub proof fn sign_of_value(number: Integer) {
  claim (number.sign() > 0) == (number.value() > 0)
  claim (number.sign() < 0) == (number.value() < 0)
  prove number.is_zero() == (number.value() == 0)
}
