// Amounts of money, and what the seller has to get out of each sale.
import json { Json }

pub type Zloty = Decimal(2)

// A price, a cost or a fee. The range is far beyond any phone, and rules out overflow.
pub type Amount = Zloty where 0 <= it <= max_amount
pub const max_amount: Zloty = 1_000_000

pub type Hundredths = Decimal(2)
pub type Percent = Hundredths where 0 <= it < 100

pub data Terms { commission_percent: Percent, fixed_fee: Amount, min_margin: Amount }

pub Terms is Json
