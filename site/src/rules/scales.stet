// Amounts are whole numbers on one of four scales, so that sums and comparisons are exact.
//
// - A magnitude is a thousandth of a milligram, a microliter or a piece, since a size can have
//   three decimals. Packages and unit prices are compared in these, by `Quantity.magnitude`.
// - A speck is a thousandth of a magnitude, since a number of packs can have three decimals too.
//   `Packs.specks` gives an amount at home in these. The other two scales each split a speck.
// - A crumb is a speck divided by a pantry's `scale`, which is chosen to make a day's use a whole
//   number. An egg every three days is a third of one a day, so that scale is a multiple of 3.
//   Lots are saved and run down in these.
// - A portion is a speck divided by the days in her usage's interval. So a day's use, in portions,
//   is just the specks that she uses in the whole interval. The advice counts in these, since typed
//   packs have no pantry to give them a scale.
//
// Only the step from crumbs to portions can round, and supply.stet rounds it up.
import ./quantity { Quantity }

const specks_per_magnitude = 1000

pub type Portions = i128 where 0 <= it <= 1_500_000_000_000_000_000_000_000

pub fn specks(size: Quantity) -> i128 {
  claim result == specks_in(size)

  size.magnitude() * specks_per_magnitude
}

// The claims count by this one, so that a slip in the code's can't change them too.
pub spec fn specks_in(size: Quantity) -> Int { Int(size.magnitude()) * 1000 }
