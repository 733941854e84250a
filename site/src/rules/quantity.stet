// Amounts of groceries, such as 12 oz or 2 L.
import json { Json }

// What a quantity measures. Nothing converts one of these to another.
pub type Measure = weight | volume | count

// `grains` is the unit's size in milligrams, microliters or pieces. The US units are whole
// multiples of a rounded ounce, so that 16 oz is exactly 1 lb.
pub table Unit | label: Str | measure: Measure | grains: Int {
  ounce        | "oz"       | :weight          | 28_350
  pound        | "lb"       | :weight          | 453_600
  gram         | "g"        | :weight          | 1_000
  kilogram     | "kg"       | :weight          | 1_000_000
  fluid_ounce  | "fl oz"    | :volume          | 29_574
  pint         | "pt"       | :volume          | 473_184
  quart        | "qt"       | :volume          | 946_368
  gallon       | "gal"      | :volume          | 3_785_472
  milliliter   | "ml"       | :volume          | 1_000
  liter        | "L"        | :volume          | 1_000_000
  piece        | "ct"       | :count           | 1
  dozen        | "dozen"    | :count           | 12
}

// A unit's size by law, in billionths of a milligram, a microliter or a piece. A pound is
// 453.59237 g, and a gallon is 231 cubic inches of 25.4 mm.
spec fn Unit.legal_size(self) -> Int {
  (pound, gallon) = (453_592_370_000_000, 231 * 25_400 * 25_400 * 25_400)
  match self {
    :ounce => pound / 16
    :pound => pound
    :fluid_ounce => gallon / 128
    :pint => gallon / 8
    :quart => gallon / 4
    :gallon => gallon
    :gram | :milliliter => 1_000_000_000_000
    :kilogram | :liter => 1_000_000_000_000_000
    :piece => 1_000_000_000
    :dozen => 12_000_000_000
  }
}

spec fn Unit.is_american(self) -> Bool {
  self is :ounce | :pound | :fluid_ounce | :pint | :quart | :gallon
}

// Only the US units are rounded, by under 0.002%, and they convert to each other exactly.
pub proof fn units_have_their_legal_sizes(unit: Unit, other: Unit) {
  spec error = unit.grains * 1_000_000_000 - unit.legal_size()
  claim if unit.is_american() { 0 <= error * 50_000 < unit.legal_size() } else { error == 0 }
  claim if unit.measure == other.measure and unit.is_american() == other.is_american() {
    unit.grains * other.legal_size() == other.grains * unit.legal_size()
  }
}

// Returns the unit to quote prices in for a package that's marked in this one. A price per gram
// would be too small to read.
pub fn Unit.for_prices(self) -> Unit {
  claim result.measure == @measure

  match self {
    :gram => :kilogram
    :milliliter => :liter
    :dozen => :piece
    else => self
  }
}

pub type Thousandths = Decimal(3)
pub type Amount = Thousandths where 0 < it <= 100_000

// A field holds an amount as a float, since it would show a Decimal's 14 as 14.000.
pub type TypedAmount = F64 where 0.001 <= it <= 100_000.0, "Enter a number from 0.001 to 100,000."

pub data Quantity { amount: Amount, unit: Unit }
pub Quantity is Json

pub fn Quantity.typed(number: TypedAmount?, unit: Unit) -> Quantity? {
  rounded = try Thousandths.from_float(try number, :half_up)
  Quantity { amount: try Amount.of(rounded), unit }
}

pub fn Quantity.typed_amount(self) -> TypedAmount? { TypedAmount.of(F64(@amount)) }

pub fn Quantity.measure(self) -> Measure {
  claim (result == :weight) == (@unit is :ounce | :pound | :gram | :kilogram)
  claim (result == :count) == (@unit is :piece | :dozen)

  @unit.measure
}

// Returns the quantity as a whole number, on a scale that all the units of its measure share. It's
// an i128 so that callers can cross-multiply, and never have to round.
pub fn Quantity.magnitude(self) -> i128 {
  claim result == @amount.units * @unit.grains
  claim 0 < result <= 400_000_000_000_000

  i128(@amount.units * @unit.grains)
}

// Returns whether two sizes are within 1% of each other, as the 16 oz and 454 g on one label are.
pub fn Quantity.is_about(self, other: Quantity) -> Bool {
  claim if result { @measure() == other.measure() }
  claim if @measure() == other.measure() {
    result
      == ((@magnitude() - other.magnitude()).abs() * 100 <= max(@magnitude(), other.magnitude()))
  }

  (a, b) = (@magnitude(), other.magnitude())
  @measure() == other.measure() and min(a, b) * 100 >= max(a, b) * 99
}

pub fn Quantity.label(self) -> Text { "{plain_number(@amount)} {@unit.label}" }

// Writes a number without the zeros at the end of its decimals.
pub fn plain_number(number: Thousandths) -> Text {
  var text = "{number}"
  while text.ends_with("0") { text.truncate(text.size - 1) }
  text.strip_suffix(".") else text
}
