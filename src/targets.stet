// Works out what each listing of one model should cost, and why.
import json { Json }
import ./family { Family, Member }
import ./money { Amount, Zloty, ends_in_9, max_amount }
import ./rounding { Rounding }

pub data Pricing {
  undercut: Amount = 1,      // how far to go below a competitor
  grade_gap: Amount = 20,    // the least to add for each step up in grade
  storage_gap: Amount = 50,  // the least to add for more storage
  min_stake: Amount = 5,     // the least money that's worth an edit
  end_in_9: Bool = false,    // whether to send only whole złoty that end in 9
}

pub Pricing is Json

// The nearest price at or below this one that has the right ending. It may be negative.
pub fn Pricing.round_down(self, price: Zloty) -> Zloty {
  claim if @end_in_9 { ends_in_9(result) and price - 10 < result <= price } else { result == price }

  if @end_in_9 {
    Zloty.units((price.units + 100).floor_div(1000) * 1000 - 100)
  } else {
    price
  }
}

// The nearest price at or above this one that has the right ending. It may be over `max_amount`.
pub fn Pricing.round_up(self, price: Zloty) -> Zloty {
  claim if @end_in_9 { ends_in_9(result) and price <= result < price + 10 } else { result == price }

  if @end_in_9 { @round_down(price + 9.99) } else { price }
}

pub type Reason =
  | undercut(seller: Text, price: Amount)
  | contest_paused(seller: Text)
  | list_price
  | floor
  | stay_above(listing: Text)
  | stay_below(listing: Text)
  | unchanged
  | sold_out

pub fn Reason.explain(self) -> Text {
  claim not result.is_empty()

  match self {
    :undercut(seller, price) => "to beat {seller} at {price}"
    :contest_paused(seller) => "held while the contest with {seller} is paused"
    :list_price => "the list price, since no offer that we could beat is lower"
    :floor => "the lowest price that covers the cost, the fees and the minimum margin"
    :stay_above(listing) => "to stay above {listing}"
    :stay_below(listing) => "to stay below {listing}"
    :unchanged => "no reason to change"
    :sold_out => "no phone in stock"
  }
}

pub data Target { price: Zloty, reason: Reason }

pub fn Target.at_least(edit self, price: Zloty, reason: Reason) {
  if price > @price { self = Target { price, reason } }
}

pub fn Target.at_most(edit self, price: Zloty, reason: Reason) {
  if price < @price { self = Target { price, reason } }
}

fn Pricing.gap(self, worse: Member, better: Member) -> Zloty {
  for_grade: Zloty = @grade_gap * (Int(better.product.grade) - Int(worse.product.grade))
  has_more_storage = better.product.storage_gb > worse.product.storage_gb
  if has_more_storage { for_grade + @storage_gap } else { for_grade }
}

// Returns a target for each member. A worse phone's floor pushes the better ones up, so the floors
// and wishes are worked out from the worst phone. A better phone's competition pulls the worse ones
// down with it, so the wishes are then fitted together from the best.
//
// A target that's under its floor is never sent. That's so where a better listing that can't be
// edited leaves no room, or a sold-out one is staying put.
pub fn targets_for(family: Family, pricing: Pricing) -> List<Target> {
  own = own_floors(family)
  with_gaps = floors_with_gaps(family, own, pricing)
  rounding = Rounding(family, own, pricing)
  var targets = wishes(family, with_gaps, rounding, pricing)
  for at, member in reverse family.members {
    floor = member.floor() else continue  // The others fit around one that's fixed.
    exact = fitted_under_better(family, at, targets, with_gaps[at], pricing)

    // Rounding comes last, so that the reason is the usual one unless a floor or the order objects.
    var target = rounding.round_in_order(at, exact, targets)

    // If it can't be sent its target it stays where it is, and the worse ones have to fit under
    // that.
    if member.price() is some(price) and (target.price < floor or rounding.is_pinned(at)) {
      target.at_most(price, :unchanged)
    }

    if target.price > max_amount { target.price = pricing.round_down(max_amount) }
    targets[at] = target
  }

  targets
}

// ## Floors

// Each member's floor, before a worse one's lifts it. A fixed one has its price instead. So does
// one that's sold out under its floor, unless a worse one costs more than it does, or has to.
fn own_floors(family: Family) -> List<Target> {
  var floors = List<Target>()
  for at, member in family.members {
    floors.push(match member.state {
      :in_stock(_, floor, _) | :returning(floor, _) => Target { price: floor, reason: :floor }
      :fixed(price) => Target { price, reason: :unchanged }
      :sold_out(price, floor) => {
        can_stay = price < floor
          and family.below(at)
            .all(i => floors[i].price <= price and not family.members[i].clashes_with(member))
        if can_stay {
          Target { price, reason: :unchanged }
        } else {
          Target { price: floor, reason: :floor }
        }
      }
    })
  }

  floors
}

// Lifts each member's own floor, to leave the gaps over the floors of those below it.
fn floors_with_gaps(family: Family, own: [Target], pricing: Pricing) -> List<Target> {
  var floors: List<Target> = copy own
  for at, member in family.members {
    if member.state is :fixed(_) { continue }
    var least = floors[at]
    for i in family.below(at) {
      worse = family.members[i]
      least.at_least(floors[i].price + pricing.gap(worse, member), :stay_above(worse.id))
    }

    floors[at] = least
  }

  floors
}

// ## Wishes

// What each member would cost if there were nothing above it.
fn wishes(
  family: Family,
  with_gaps: [Target],
  rounding: Rounding,
  pricing: Pricing,
) -> List<Target> {
  var wishes = List<Target>()
  for at, member in family.members {
    var wish = match member.state {
      // An offer counts only if it leaves room for the gaps, and for a price that may be sent.
      :in_stock(_, _, _) | :returning(_, _) =>
        competitive_price(member, max(with_gaps[at].price, rounding.lowest_offer(at)), pricing)
      :sold_out(price, floor) => {
        // It has no reason to compete, so it only makes room for those below it.
        var room = Target { price, reason: :unchanged }
        for i in family.below(at) {
          worse = family.members[i]
          asked = rounding.round(i, wishes[i]).price
          room.at_least(asked + pricing.gap(worse, member), :stay_above(worse.id))
        }

        if room.price > price {
          room.at_least(floor, :floor)
          room.price = pricing.round_up(room.price)
        }

        room
      }
      :fixed(price) => Target { price, reason: :unchanged }
    }

    wish.at_least(with_gaps[at].price, with_gaps[at].reason)
    wishes.push(wish)
  }

  wishes
}

// An offer under `lowest` is ignored, since going part of the way would only give up margin.
fn competitive_price(member: Member, lowest: Zloty, pricing: Pricing) -> Target {
  // A paused seller is never followed: a cut is to the list price, or to beat someone else.
  claim result.price >= min(member.price() else member.list_price, member.list_price)
    or any offer in member.offers {
      not offer.is_paused and result.price == offer.price - pricing.undercut
    }

  var target = Target { price: member.list_price, reason: :list_price }
  for offer in member.offers {
    if offer.is_paused {
      if member.price() is some(price) { target.at_most(price, :contest_paused(offer.seller)) }
    } else if offer.price >= lowest {
      target.at_most(
        offer.price - pricing.undercut,
        :undercut(seller: offer.seller, price: offer.price),
      )
    }
  }

  target
}

// ## Fitting them together

// Brings a member's wish under the better ones' targets. Where there's too little room, the gaps
// under those give way before `least` and the order do.
fn fitted_under_better(
  family: Family,
  at: Int,
  targets: [Target],
  least: Target,
  pricing: Pricing,
) -> Target {
  var target = targets[at]
  for i in family.above(at) {
    better = family.members[i]
    target.at_most(
      targets[i].price - pricing.gap(family.members[at], better),
      :stay_below(better.id),
    )
  }

  target.at_least(least.price, least.reason)
  for i in family.above(at) {
    target.at_most(targets[i].price, :stay_below(family.members[i].id))
  }

  target
}
