// Prices for a unit of weight, volume or count. The fields are private, so other files can only
// compare two of them here, and have to prove that both have the same measure.
import ./quantity { Measure, Quantity, Unit }
import ./tag { Tag }

// The price is the exact fraction `cents / magnitude`.
pub type UnitPrice { pub readonly measure: Measure, cents: i128, magnitude: i128 }
  claim 0 < @cents <= 99_000_000_000 and 0 < @magnitude <= 40_000_000_000_000_000

// Returns the price for someone who takes as many as the offer requires.
pub fn UnitPrice.best(tag: Tag) -> UnitPrice {
  claim result.measure == tag.size.measure()
  claim result.cents == tag.bill(tag.group_size()).total().units
  claim result.magnitude == tag.size.magnitude() * tag.group_size()

  UnitPrice {
    measure: tag.size.measure(),
    cents: tag.group_price().units,
    magnitude: tag.size.magnitude() * tag.group_size(),
  }
}

// Returns the price for someone who takes one package.
pub fn UnitPrice.single(tag: Tag) -> UnitPrice {
  claim result.measure == tag.size.measure()
  claim result.cents == tag.bill(1).total().units and result.magnitude == tag.size.magnitude()

  UnitPrice { measure: tag.size.measure(), cents: tag.price.units, magnitude: tag.size.magnitude() }
}

pub fn UnitPrice.is_below(self, other: UnitPrice) -> Bool {
  proved require @measure == other.measure

  @cents * other.magnitude < other.cents * @magnitude
}

// Returns whether this price is at least `percent` lower than the other.
pub fn UnitPrice.undercuts(self, other: UnitPrice, percent: u8) -> Bool {
  proved require @measure == other.measure

  @cents * other.magnitude * 100 <= other.cents * @magnitude * (100 - Int(percent))
}

// Returns the price of one `unit`, to show or to plot.
pub fn UnitPrice.per(self, unit: Unit) -> F64 {
  proved require @measure == unit.measure

  F64(@cents * Quantity { amount: 1, unit }.magnitude()) / F64(@magnitude * 100)
}

// With each offer taken in full, `a` costs less at the till than `b` does for the same amount.
pub spec fn is_better_buy(a: Tag, b: Tag) -> Bool {
  opaque

  a.bill(a.group_size()).total().units * (b.size.magnitude() * b.group_size())
    < b.bill(b.group_size()).total().units * (a.size.magnitude() * a.group_size())
}

pub proof fn below_means_better_buy(a: Tag, b: Tag) {
  require a.size.measure() == b.size.measure()
  claim UnitPrice.best(a).is_below(UnitPrice.best(b)) == is_better_buy(a, b)
}

// Of two packages of one size, the one that costs less at the till has the lower unit price. Of two
// that cost the same, it's the larger.
pub proof fn cheaper_means_more_for_the_money(a: Tag, b: Tag) {
  require a.size.measure() == b.size.measure()

  spec is_cheaper = UnitPrice.single(a).is_below(UnitPrice.single(b))
  claim if a.size == b.size { is_cheaper == (a.price < b.price) }
  claim if a.price == b.price { is_cheaper == (a.size.magnitude() > b.size.magnitude()) }
}
