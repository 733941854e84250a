const can = Quantity { amount: 400, unit: :gram }

fn totals(tag: Tag) -> List<Money> {
  counts: List<Packages> = [0, 1, 2, 3, 4, 5, 6, 7]
  counts.map(count => tag.bill(count).total())
}

test "three for the price of two is given on whole threes" {
  tag = Tag { size: can, price: 1.50, offer: :for_price_of(3, 2) }
  expect totals(tag) == [0, 1.50, 3, 3, 4.50, 6, 6, 7.50]
}

test "two for a total is given on whole pairs" {
  tag = Tag { size: can, price: 3.29, offer: :for_total(2, 5) }
  expect totals(tag) == [0, 3.29, 5, 8.29, 10, 13.29, 15, 18.29]
}

test "an offer has to save something" {
  expect not is_real_offer(:for_price_of(2, 2), 1)
  expect not is_real_offer(:for_total(10, 10), 1)
  expect is_real_offer(:for_total(10, 9.99), 1)
}

test "a bill matches a till that scans one package at a time" (tag: Tag, count: u8) {
  var total: Money = 0, waiting = 0
  for _ in 0..count {
    total += tag.price
    waiting += 1
    if waiting == tag.group_size() {
      total += tag.group_price() - tag.price * waiting
      waiting = 0
    }
  }

  expect tag.bill(count).total() == total
}
