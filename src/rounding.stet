// What `end_in_9` does to the targets of one family. Without that setting every price may be sent,
// so none of this changes a target.
import ./family { Family, Member }
import ./money { Amount, Zloty }
import ./targets { Pricing, Target }

pub type Rounding {
  family: read Family,
  pricing: Pricing,
  pinned: Map<Int, Amount>,
  rounded_floors: List<Target>,
}

pub fn Rounding.new(family: Family, take own_floors: List<Target>, pricing: Pricing) -> Rounding {
  // An exact target can be level with whatever is in its way, so only rounding pins a listing.
  pinned = if pricing.end_in_9 { pinned_members(family, pricing) } else { Map<Int, Amount>() }
  Rounding {
    rounded_floors: rounded_floors(family, own_floors, pinned, pricing),
    family,
    pricing,
    pinned,
  }
}

pub fn Rounding.is_pinned(self, at: Int) -> Bool { @pinned.has(at) }

// The lowest offer that this member could be sent a price at or under.
pub fn Rounding.lowest_offer(self, at: Int) -> Zloty {
  @pricing.round_up(@rounded_floors[at].price)
}

// Rounds a member's target down, or up if it would then be under its rounded floor.
pub fn Rounding.round(self, at: Int, take target: Target) -> Target {
  member = @family.members[at]
  least = @rounded_floors[at]
  may_stay = may_keep_ending(member)
  if not (may_stay and member.price() == target.price) {
    target.price = @pricing.round_down(target.price)
  }

  target.at_least(if may_stay { least.price } else { @pricing.round_up(least.price) }, least.reason)
  target
}

// The same, but never up past the target of a better one.
pub fn Rounding.round_in_order(self, at: Int, take exact: Target, targets: [Target]) -> Target {
  least = @rounded_floors[at].price
  var target = @round(at, exact)
  for i in @family.above(at) {
    cap = targets[i].price
    if target.price <= cap { continue }
    target.at_most(@pricing.round_down(cap), :stay_below(@family.members[i].id))

    // No rounded price fits, but the one that it has already may.
    if least <= cap { target.at_least(least, :unchanged) }
  }

  target
}

// Whether its ending alone is no reason to edit it.
fn may_keep_ending(member: Member) -> Bool {
  match member.state {
    :in_stock(_, _, _) => member.offers.any(offer => offer.is_paused)
    :sold_out(_, _) | :fixed(_) => true
    :returning(_, _) => false
  }
}

// The positions and prices of the members that have nowhere to go: the fixed ones, and any that
// pinned ones leave no rounded price for.
//
// Targets are about where prices should end up, so this supposes that every other relative will
// make way. `Router.movable` asks whether they can, one safe edit at a time. So a pinned member is
// never movable, but two that are each in the other's way are neither pinned nor movable.
pub fn pinned_members(family: Family, pricing: Pricing) -> Map<Int, Amount> {
  var pinned = Map<Int, Amount>()
  loop {
    known = pinned.size
    for at, member in family.members {
      price = member.price() else continue
      if not fits_among(pinned, family, at, pricing) { pinned[at] = price }
    }

    if pinned.size == known { return pinned }
  }
}

// Whether this member could be sent some price that's in order with the pinned ones.
fn fits_among(pinned: Map<Int, Amount>, family: Family, at: Int, pricing: Pricing) -> Bool {
  var least = family.members[at].floor() else return false
  if pinned.is_empty() { return true }
  for i in family.below(at) {
    if pinned.get(i) is some(price) { least = max(least, price) }
  }

  not family.above(at).any(i => pinned.get(i) is some(price) and price < pricing.round_up(least))
}

// Lifts each member's own floor to keep the order, with no gaps, and then to a price that it can
// end up at. That's a rounded one, or else the one that it has already.
fn rounded_floors(
  family: Family,
  take floors: List<Target>,
  pinned: Map<Int, Amount>,
  pricing: Pricing,
) -> List<Target> {
  for at, member in family.members {
    if member.state is :fixed(_) { continue }
    var least = floors[at]
    for i in family.below(at) {
      worse = family.members[i]
      least.at_least(floors[i].price, :stay_above(worse.id))
      if pinned.get(i) is some(price)
          and (member.state is :returning(_, _) or member.clashes_with(worse)) {
        least.at_least(price, :stay_above(worse.id))
      }
    }

    // A sold-out listing may stay under its floor, but if it has to rise at all it has to cover it.
    if member.state is :sold_out(price, floor)
        and (least.price > price or blocks_mending(family, at, price, pricing)) {
      least.at_least(floor, :floor)
    }

    var rounded = pricing.round_up(least.price)
    if member.price() is some(price) and least.price <= price { rounded = min(rounded, price) }
    least.price = rounded
    floors[at] = least
  }

  floors
}

// Whether a member at this price may have to rise, for two worse ones to be put in order. Mending
// can lift the better of the two to the other's price, rounded up, and that has to fit under this
// one. With a fair phone at 550 and a good one at 500, the good one goes to 559 until the fair one
// has come down, so a very good one at 550 is in its way.
fn blocks_mending(family: Family, at: Int, price: Amount, pricing: Pricing) -> Bool {
  worse = family.below(at)
  worse.any(i => {
    one = family.members[i]
    one.price() is some(theirs)
      and pricing.round_up(theirs) > price
      and worse.any(other => family.members[other].clashes_with(one))
  })
}
