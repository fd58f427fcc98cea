// Listings for the tests of several modules.
import ./family { Family, Member }
import ./money { Amount, Terms }
import ./product { Gigabytes, Grade, Product }
import ./rivals { Standing }
import ./targets { Pricing }

// With these, a listing's floor is its cost.
pub const no_fees = Terms { commission_percent: 0, fixed_fee: 0, min_margin: 0 }

// A listing that's on sale, perhaps with an offer from a competitor called ann.
pub fn member(
  grade: Grade,
  price: Amount,
  ann: Amount? = none,
  storage_gb: Gigabytes = 128,
  floor: Amount = 500,
  phones: Int = 1,
) -> Member {
  Member {
    id: "{storage_gb}-{grade.name}",
    product: Product("Pixel 8", storage_gb, grade),
    state: if phones == 0 { :sold_out(price, floor) } else { :in_stock(price, floor, phones) },
    list_price: 2000,
    offers: if ann is some(offer) { [Standing { seller: "ann", price: offer }] } else { [] },
  }
}

// The same, with no competitor and a list price of its own.
pub fn listed_at(list_price: Amount, grade: Grade, price: Amount) -> Member {
  Member { ..member(grade, price), list_price }
}

pub fn fixed(one: Member) -> Member { Member { ..one, state: :fixed(price_of(one)) } }

pub fn returning(one: Member) -> Member {
  Member { ..one, state: :returning(floor_of(one), max(phones_of(one), 1)) }
}

// The same listing, once it's on sale at this price.
pub fn at_price(one: Member, price: Amount) -> Member {
  Member {
    ..one,
    state: match one.state {
      :in_stock(_, floor, phones) | :returning(floor, phones) => :in_stock(price, floor, phones)
      :sold_out(_, floor) => :sold_out(price, floor)
      :fixed(_) => :fixed(price)
    },
  }
}

pub fn price_of(one: Member) -> Amount { one.price() else panic("{one.id} is off sale") }
pub fn floor_of(one: Member) -> Amount { one.floor() else panic("{one.id} can't be edited") }

pub fn phones_of(one: Member) -> Int {
  if one.state is :in_stock(_, _, phones) | :returning(_, phones) { phones } else { 0 }
}

pub fn is_returning(one: Member) -> Bool { one.state is :returning(_, _) }

// Shares a family's prices out again among its members, so that they're in order.
pub fn put_in_order(take members: List<Member>) -> List<Member> {
  prices = members.map(one => price_of(one)).sorted()
  for at, edit one in members { one = at_price(one, prices[at]) }
  members
}

// Few values are used, so that ties and clashes are common.
pub type Step = Int where 0 <= it <= 12
pub type Slot = Int where 0 <= it < 12
pub data Sketch { slot: Slot, price: Step, floor: Step?, offer: Step?, is_sold_out: Bool }

// With a small `spacing`, several prices fall between two that end in 9.
pub table Style  | spacing: Int | end_in_9: Bool | grade_gap: Amount {
  unrounded      | 25           | false          | 20
  rounded        | 25           | true           | 25
  crowded        | 3            | true           | 20
  crowded_no_gap | 3            | true           | 0
}

pub fn Style.pricing(self) -> Pricing { Pricing { end_in_9: @end_in_9, grade_gap: @grade_gap } }

pub fn Style.price_of(self, step: Step) -> Amount { Amount(500 + @spacing * step) }

// Up to three sizes in four grades, at any prices.
pub fn family_of(sketches: [Sketch], style: Style = :unrounded) -> Family {
  by_slot = Map.of(sketches, sketch => (sketch.slot, sketch))
  Family(by_slot.map((slot, sketch) => {
    one = member(
      Grade.all[slot % 4],
      style.price_of(sketch.price),
      sketch.offer.map(step => style.price_of(step)),
      64 << (slot / 4),
      style.price_of(sketch.floor else 0),
      if sketch.is_sold_out { 0 } else { 1 },
    )
    if sketch.floor is none { fixed(one) } else { one }
  }))
}
