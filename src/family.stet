// The listings of one model, which are priced together.
import ./money { Amount }
import ./product { Product }
import ./rivals { Standing }

// Where a listing stands, which decides what may be done with it.
pub type State =
  // It's on sale, and competes.
  | in_stock(price: Amount, floor: Amount, phones_at_stake: Int)
  // It's on sale with no phone, so it moves only to make room or to mend the order.
  | sold_out(price: Amount, floor: Amount)
  // It's on sale and can't be edited, so the others have to fit around it.
  | fixed(price: Amount)
  // It's off sale, and due to come back. It has a target, but it's in nobody's way.
  | returning(floor: Amount, phones_at_stake: Int)

// What's known of one listing.
pub data Member {
  id: Text,
  product: Product,
  state: State,
  list_price: Amount,
  offers: List<Standing> = [],
}

// What buyers see it at, if they see it.
pub fn Member.price(self) -> Amount? {
  match @state {
    :in_stock(price, _, _) | :sold_out(price, _) | :fixed(price) => price
    :returning(_, _) => none
  }
}

// The least that it may be sent, if it may be sent anything.
pub fn Member.floor(self) -> Amount? {
  match @state {
    :in_stock(_, floor, _) | :sold_out(_, floor) | :returning(floor, _) => floor
    :fixed(_) => none
  }
}

// Whether it would sell a phone at a loss.
pub fn Member.is_under_floor(self) -> Bool {
  @state is :in_stock(price, floor, _) and price < floor
}

// Whether this one is out of order with a listing of that product at that price.
pub fn Member.clashes_at(self, product: Product, price: Amount) -> Bool {
  own = @price() else return false
  (own > price and @product.is_below(product)) or (own < price and product.is_below(@product))
}

pub fn Member.clashes_with(self, other: Member) -> Bool {
  other.price() is some(price) and @clashes_at(other.product, price)
}

// The listings of one model. Each comes after all those that are below it.
pub type Family {
  pub readonly members: List<Member>,
  worse: List<List<Int>>,  // for each member, the positions of those that are below it
  better: List<List<Int>>,
}

pub fn Family.new(take members: List<Member>) -> Family {
  members.sort_by(member => (member.product.storage_gb, Int(member.product.grade)))
  positions = List.filled_by(members.size, i => i)
  Family {
    worse: members.map(one => positions.filter(i => members[i].product.is_below(one.product))),
    better: members.map(one => positions.filter(i => one.product.is_below(members[i].product))),
    members,
  }
}

pub fn Family.position_of(self, listing: Str) -> Int {
  @members.find_where(member => member.id == listing) else panic("it's a relative")
}

// The positions of the members that have to cost no more than this one.
pub fn Family.below(self, at: Int) -> [Int] { @worse[at] }

// The positions of the members that have to cost no less than this one.
pub fn Family.above(self, at: Int) -> [Int] { @better[at] }
