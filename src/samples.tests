// Listings for the tests of several modules.
import ./family { Family, Member }
import ./money { Amount }
import ./product { Gigabytes, Grade, Product }
import ./rivals { Standing }
import ./targets { Rules }

// A listing with one phone, and perhaps an offer from a competitor called ann.
pub fn member(
  grade: Grade,
  price: Amount,
  ann: Amount? = none,
  storage_gb: Gigabytes = 128,
) -> Member {
  Member {
    id: "{storage_gb}-{grade.name}",
    product: Product("Pixel 8", storage_gb, grade),
    price,
    floor: 500,
    list_price: 2000,
    phones_at_stake: 1,
    offers: if ann is some(offer) { [Standing { seller: "ann", price: offer }] } else { [] },
  }
}

// The same, with no competitor and a list price of its own.
pub fn listed_at(list_price: Amount, grade: Grade, price: Amount) -> Member {
  Member { ..member(grade, price), list_price }
}

// Few values are used, so that ties and clashes are common.
pub type Step = Int where 0 <= it <= 12
pub type Slot = Int where 0 <= it < 12
pub data Sketch { slot: Slot, price: Step, floor: Step?, offer: Step?, is_sold_out: Bool }

// With a small `spacing`, several prices fall between two that end in 9.
pub table Style  | spacing: Int | end_in_9: Bool | grade_gap: Amount {
  unrounded      | 25           | false          | 20
  rounded        | 25           | true           | 25
  crowded        | 3            | true           | 20
  crowded_no_gap | 3            | true           | 0
}

pub fn Style.rules(self) -> Rules { Rules { end_in_9: @end_in_9, grade_gap: @grade_gap } }

pub fn Style.price_of(self, step: Step) -> Amount { Amount(500 + @spacing * step) }

// Up to three sizes in four grades, at any prices.
pub fn family_of(sketches: [Sketch], style: Style = :unrounded) -> Family {
  by_slot = Map.of(sketches, sketch => (sketch.slot, sketch))
  Family(by_slot.map((slot, sketch) => Member {
    ..member(
      Grade.all[slot % 4],
      style.price_of(sketch.price),
      sketch.offer.map(step => style.price_of(step)),
      64 << (slot / 4),
    ),
    floor: sketch.floor.map(step => style.price_of(step)),
    phones_at_stake: if sketch.is_sold_out { 0 } else { 1 },
  }))
}
