fn magnitude(amount: Amount, unit: Unit) -> i128 { Quantity { amount, unit }.magnitude() }

test "the units of one system convert exactly" {
  expect magnitude(16, :ounce) == magnitude(1, :pound)
  expect magnitude(1500, :gram) == magnitude(1.5, :kilogram)
  expect magnitude(128, :fluid_ounce) == magnitude(1, :gallon)
  expect magnitude(8, :pint) == magnitude(1, :gallon)
  expect magnitude(4, :quart) == magnitude(1, :gallon)
  expect magnitude(750, :milliliter) == magnitude(0.75, :liter)
  expect magnitude(18, :piece) == magnitude(1.5, :dozen)
}

test "US units convert to metric ones" {
  expect magnitude(453.5, :gram) < magnitude(1, :pound) < magnitude(453.7, :gram)
  expect magnitude(3.785, :liter) < magnitude(1, :gallon) < magnitude(3.786, :liter)
}

test "a quantity is written without needless zeros" {
  expect Quantity { amount: 10.5, unit: :ounce }.label() == "10.5 oz"
  expect Quantity { amount: 100, unit: :gram }.label() == "100 g"
  expect plain_number(0) == "0"
}

test "a quantity comes back from a field unchanged" (given: Quantity) {
  expect Quantity.typed(given.typed_amount(), given.unit) == given
}
