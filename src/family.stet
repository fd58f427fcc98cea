// The listings of one model, which are priced together.
import ./money { Amount }
import ./product { Product }
import ./rivals { Standing }

// What's known of one listing.
pub data Member {
  id: Text,
  product: Product,
  price: Amount,
  floor: Amount?,  // none if it can't be edited, so that the others have to fit around it
  list_price: Amount,
  phones_at_stake: Int,  // 0 if it's sold out
  offers: List<Standing> = [],
  // It's off sale, and due to come back. It has a target, but it's in nobody's way, and `price` is
  // only its floor.
  is_returning: Bool = false,
}

// Whether this one is out of order with a listing of that product at that price.
pub fn Member.clashes_with(self, product: Product, price: Amount) -> Bool {
  if @is_returning { return false }
  (@price > price and @product.is_below(product)) or (@price < price and product.is_below(@product))
}

// Whether it would sell a phone at a loss.
pub fn Member.is_under_floor(self) -> Bool {
  @phones_at_stake > 0 and @floor is some(floor) and @price < floor
}

// The listings of one model. Each comes after all those that are below it.
pub type Family {
  pub readonly members: List<Member>,
  worse: List<List<Int>>,  // for each member, the positions of those that are below it
  better: List<List<Int>>,
}

pub fn Family.new(take members: List<Member>) -> Family {
  members.sort_by(member => (member.product.storage_gb, Int(member.product.grade)))
  positions = List.filled_by(members.size, i => i)
  Family {
    worse: members.map(one => positions.filter(i => members[i].product.is_below(one.product))),
    better: members.map(one => positions.filter(i => one.product.is_below(members[i].product))),
    members,
  }
}

pub fn Family.position_of(self, listing: Str) -> Int {
  @members.find_where(member => member.id == listing) else panic("it's a relative")
}

// The positions of the members that have to cost no more than this one.
pub fn Family.below(self, at: Int) -> [Int] { @worse[at] }

// The positions of the members that have to cost no less than this one.
pub fn Family.above(self, at: Int) -> [Int] { @better[at] }
