// The listings of one model, which are priced together.
import ./money { Amount }
import ./product { Product }
import ./rivals { Standing }

// Where a listing stands, which decides what may be done with it.
pub type State =
  // It's on sale, and competes.
  | in_stock(price: Amount, floor: Amount, phones_at_stake: Int)
  // It's on sale with no phone, so it moves only to make room or to mend the order.
  | sold_out(price: Amount, floor: Amount)
  // It's on sale and can't be edited, so the others have to fit around it.
  | fixed(price: Amount)
  // It's off sale, and due to come back. It has a target, but it's in nobody's way.
  | returning(floor: Amount, phones_at_stake: Int)

// What's known of one listing.
pub data Member {
  id: Text,
  product: Product,
  state: State,
  list_price: Amount,
  offers: List<Standing> = [],
}

// What buyers see it at, if they see it.
pub fn Member.price(self) -> Amount? {
  match @state {
    :in_stock(price, _, _) | :sold_out(price, _) | :fixed(price) => price
    :returning(_, _) => none
  }
}

// The least that it may be sent, if it may be sent anything.
pub fn Member.floor(self) -> Amount? {
  match @state {
    :in_stock(_, floor, _) | :sold_out(_, floor) | :returning(floor, _) => floor
    :fixed(_) => none
  }
}

// Whether it would sell a phone at a loss.
pub fn Member.is_under_floor(self) -> Bool {
  @state is :in_stock(price, floor, _) and price < floor
}

// Whether this one is out of order with a listing of that product at that price.
pub fn Member.clashes_at(self, product: Product, price: Amount) -> Bool {
  own = @price() else return false
  (own > price and @product.is_below(product)) or (own < price and product.is_below(@product))
}

pub fn Member.clashes_with(self, other: Member) -> Bool {
  other.price() is some(price) and @clashes_at(other.product, price)
}

// The positions of the members that are below one, and of those that are above it.
data Relatives { below: List<Int> = [], above: List<Int> = [] }

// The listings of one model. Each comes after all those that are below it.
pub type Family { pub readonly members: List<Member>, relatives: List<Relatives> }

pub fn Family.new(take members: List<Member>) -> Family {
  members.sort_by(member => (member.product.storage_gb, Int(member.product.grade)))
  var relatives = members.map(_ => Relatives {})
  for better in 0..members.size {
    for worse in 0..better {
      if not members[worse].product.is_below(members[better].product) { continue }
      relatives[better].below.push(worse)
      relatives[worse].above.push(better)
    }
  }

  Family { members, relatives }
}

pub fn Family.position_of(self, listing: Str) -> Int {
  @members.find_where(member => member.id == listing) else panic("it's a relative")
}

// The positions of the members that have to cost no more than this one.
pub fn Family.below(self, at: Int) -> [Int] { @relatives[at].below }

// The positions of the members that have to cost no less than this one.
pub fn Family.above(self, at: Int) -> [Int] { @relatives[at].above }
