// What a shelf tag says, and what the till charges for any number of packages.
import json { Json }
import ./quantity { Quantity }

pub type Money = Decimal(2)
pub type Price = Money where 0 < it <= 10_000_000, "Enter a price above 0, up to 10,000,000."
pub type GroupSize = Int where 2 <= it <= 99, "Enter a whole number from 2 to 99."
pub type PaidCount = Int where 1 <= it <= 98, "Enter a whole number from 1 to 98."

// This is more than any cart holds.
pub const max_packages = 9_999

pub type Packages = Int where 0 <= it <= max_packages

pub type Offer =
  | regular
  | marked_down                                      // The tag's price is a sale price.
  | for_price_of(group: GroupSize, paid: PaidCount)  // This is as in "3 for the price of 2".
  | for_total(group: GroupSize, total: Price)        // This is as in "2 for $5".

// `price` is for one package by itself.
pub data Tag { size: Quantity, price: Price, offer: Offer = :regular }
  where is_real_offer(offer, price)

pub Tag is Json

// An offer on several packages has to cost less than buying them one at a time.
pub fn is_real_offer(offer: Offer, price: Price) -> Bool {
  match offer {
    :regular | :marked_down => true
    :for_price_of(group, paid) => paid < group
    :for_total(group, total) => total < price * group
  }
}

// Returns how many packages it takes to get the tag's best price.
pub fn Tag.group_size(self) -> Packages {
  claim 1 <= result <= 99
  claim (result == 1) == (@offer is :regular | :marked_down)
  claim if @offer is :for_price_of(group, _) | :for_total(group, _) { result == group }

  match @offer {
    :regular | :marked_down => 1
    :for_price_of(group, _) | :for_total(group, _) => group
  }
}

// Returns whether it's an offer on several packages, and not a price for one.
pub fn Tag.has_group_offer(self) -> Bool {
  claim result == (@offer is :for_price_of(_, _) | :for_total(_, _))

  @group_size() > 1
}

pub fn Tag.group_price(self) -> Money {
  claim 0 < result <= @price * @group_size()

  match @offer {
    :regular | :marked_down => @price
    :for_price_of(_, paid) => @price * paid
    :for_total(_, total) => total
  }
}

// A purchase, split into the groups that get the offer and the single packages that don't.
pub data Bill { groups: Int, groups_cost: Money, singles: Int, singles_cost: Money }

pub fn Bill.total(self) -> Money { @groups_cost + @singles_cost }

pub fn Tag.bill(self, count: Packages) -> Bill {
  // The offer's price applies to each whole group, and the rest are at the single price.
  claim result.groups * @group_size() + result.singles == count
  claim 0 <= result.singles < @group_size()
  claim result.singles_cost == @price * result.singles
  claim result.total() == match @offer {
    :regular | :marked_down => @price * count
    :for_price_of(group, paid) => @price * (count - (count / group) * (group - paid))
    :for_total(group, total) => total * (count / group) + @price * (count % group)
  }

  // Too few packages get no discount, and an offer never makes a purchase dearer.
  claim if count < @group_size() { result.total() == @price * count }
  claim 0 <= result.total() <= @price * count

  (groups, singles) = (count / @group_size(), count % @group_size())
  Bill { groups, groups_cost: @group_price() * groups, singles, singles_cost: @price * singles }
}
