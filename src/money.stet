// Amounts of money, and what the seller has to get out of each sale.
import json { Json }

pub type Zloty = Decimal(2)

// A price, a cost or a fee. The range is far beyond any phone, and rules out overflow.
pub type Amount = Zloty where 0 <= it <= max_amount
pub const max_amount: Zloty = 1_000_000

pub type Hundredths = Decimal(2)
pub type Percent = Hundredths where 0 <= it < 100

pub data Terms { commission_percent: Percent, fixed_fee: Amount, min_margin: Amount }

pub Terms is Json

// Whether a sale at this price leaves the minimum margin, once the phone and the fees are paid for.
// The commission is rounded up to a whole grosz, which is the worst case for the seller.
pub spec fn earns_margin(price: Zloty, cost: Amount, terms: Terms) -> Bool {
  commission = (price.units * terms.commission_percent.units).ceil_div(10_000)
  price.units - commission - terms.fixed_fee.units - cost.units >= terms.min_margin.units
}

// Returns the lowest price that earns the minimum margin, or none if no Amount is high enough.
pub fn Terms.floor(self, cost: Amount) -> Amount? {
  claim every price: Amount {
    earns_margin(price, cost, self) == (result is some(lowest) and price >= lowest)
  }

  needed = cost + @fixed_fee + @min_margin
  kept_per_10_000 = 10_000 - @commission_percent.units
  Amount.of(Zloty.units((needed.units * 10_000).ceil_div(kept_per_10_000)))
}

// Whether this is one of 9.00, 19.00 and so on, or carries that series on below zero.
pub spec fn ends_in_9(price: Zloty) -> Bool { price.units.floor_mod(1000) == 900 }

test "the floor covers the cost, both fees and the margin" {
  terms = Terms { commission_percent: 8, fixed_fee: 10, min_margin: 50 }
  expect terms.floor(860) == 1000
  expect terms.floor(860.01) == 1000.02  // At 1000.01, the commission rounds up to 80.01.
  expect terms.floor(999_999) is none
  expect Terms { commission_percent: 0, fixed_fee: 0, min_margin: 0 }.floor(700) == 700
}
