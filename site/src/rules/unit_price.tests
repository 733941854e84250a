import ./quantity { Amount }
import ./tag { Price }

fn plain(amount: Amount, unit: Unit, price: Price) -> UnitPrice {
  UnitPrice.best(Tag { size: Quantity { amount, unit }, price })
}

test "packages in different units of one measure are compared exactly" {
  (small, large) = (plain(12, :ounce, 3), plain(2, :pound, 8))
  expect not small.is_below(large) and not large.is_below(small)
  expect plain(2, :pound, 7.99).is_below(small)
  expect plain(1, :kilogram, 8.80).is_below(small) and small.is_below(plain(1, :kilogram, 8.83))
}

test "an offer lowers the unit price only for someone who takes the whole group" {
  tag = Tag { size: Quantity { amount: 500, unit: :gram }, price: 3, offer: :for_price_of(3, 2) }
  expect UnitPrice.best(tag).per(:kilogram) == 4.0
  expect UnitPrice.single(tag).per(:kilogram) == 6.0
}

test "a price undercuts another from exactly that percentage on" {
  expect plain(1, :liter, 0.90).undercuts(plain(2, :liter, 2), 10)
  expect not plain(1, :liter, 0.91).undercuts(plain(2, :liter, 2), 10)
}

test "the largest prices and sizes can be compared" {
  size = Quantity { amount: 100_000, unit: :gallon }
  most = UnitPrice.best(Tag { size, price: 10_000_000, offer: :for_price_of(99, 98) })
  expect not most.undercuts(most, 1)
}
