// Works out what each listing of one model should cost, and why.
import json { Json }
import ./family { Family, Member }
import ./money { Amount, Zloty, ends_in_9, max_amount }

pub data Rules {
  undercut: Amount = 1,      // how far to go below a competitor
  grade_gap: Amount = 20,    // the least to add for each step up in grade
  storage_gap: Amount = 50,  // the least to add for more storage
  min_stake: Amount = 5,     // the least money that's worth an edit
  end_in_9: Bool = false,    // whether to send only whole złoty that end in 9
}

pub Rules is Json

// The nearest price at or below this one that has the right ending. It may be negative.
pub fn Rules.round_down(self, price: Zloty) -> Zloty {
  claim if @end_in_9 { ends_in_9(result) and price - 10 < result <= price } else { result == price }

  if @end_in_9 {
    Zloty.units((price.units + 100).floor_div(1000) * 1000 - 100)
  } else {
    price
  }
}

// The nearest price at or above this one that has the right ending. It may be over `max_amount`.
pub fn Rules.round_up(self, price: Zloty) -> Zloty {
  claim if @end_in_9 { ends_in_9(result) and price <= result < price + 10 } else { result == price }

  if @end_in_9 { @round_down(price + 9.99) } else { price }
}

// Whether it would keep the price that it has, whatever that ends in.
fn stays_put(member: Member) -> Bool {
  match member.state {
    :in_stock(_, _, _) => member.offers.any(offer => offer.is_paused)
    :sold_out(_, _) | :fixed(_) => true
    :returning(_, _) => false
  }
}

// Rounds a target down, or up if it would then be under `least`.
fn rounded(member: Member, take target: Target, least: Target, rules: Rules) -> Target {
  may_stay = stays_put(member)
  if not (may_stay and member.price() == target.price) {
    target.price = rules.round_down(target.price)
  }

  target.at_least(if may_stay { least.price } else { rules.round_up(least.price) }, least.reason)
  target
}

pub type Reason =
  | undercut(seller: Text, price: Amount)
  | contest_paused(seller: Text)
  | list_price
  | floor
  | stay_above(listing: Text)
  | stay_below(listing: Text)
  | unchanged
  | sold_out

pub fn Reason.explain(self) -> Text {
  claim not result.is_empty()

  match self {
    :undercut(seller, price) => "to beat {seller} at {price}"
    :contest_paused(seller) => "held while the contest with {seller} is paused"
    :list_price => "the list price, since no offer that we could beat is lower"
    :floor => "the lowest price that covers the cost, the fees and the minimum margin"
    :stay_above(listing) => "to stay above {listing}"
    :stay_below(listing) => "to stay below {listing}"
    :unchanged => "no reason to change"
    :sold_out => "no phone in stock"
  }
}

pub data Target { price: Zloty, reason: Reason }

pub fn Target.at_least(edit self, price: Zloty, reason: Reason) {
  if price > @price { self = Target { price, reason } }
}

pub fn Target.at_most(edit self, price: Zloty, reason: Reason) {
  if price < @price { self = Target { price, reason } }
}

fn Rules.gap(self, worse: Member, better: Member) -> Zloty {
  for_grade: Zloty = @grade_gap * (Int(better.product.grade) - Int(worse.product.grade))
  has_more_storage = better.product.storage_gb > worse.product.storage_gb
  if has_more_storage { for_grade + @storage_gap } else { for_grade }
}

// The least that each member can cost, leaving out the gaps. One that's sold out can stay under its
// floor, unless a worse one costs more than it does, or has to.
fn own_minimums(family: Family) -> List<Target> {
  var minimums = List<Target>()
  for at, member in family.members {
    minimums.push(match member.state {
      :fixed(price) => Target { price, reason: :unchanged }
      :sold_out(price, floor)
        if price < floor and family.below(at).all(i => {
          minimums[i].price <= price and not family.members[i].clashes_with(member)
        }) => Target { price, reason: :unchanged }
      :in_stock(_, floor, _) | :sold_out(_, floor) | :returning(floor, _) => Target {
        price: floor,
        reason: :floor,
      }
    })
  }

  minimums
}

// The least that each member can cost, given its own floor and the floors of those below it.
fn lowest_prices(family: Family, rules: Rules) -> List<Target> {
  var lowest = own_minimums(family)
  for at, member in family.members {
    if member.state is :fixed(_) { continue }
    var least = lowest[at]
    for i in family.below(at) {
      worse = family.members[i]
      least.at_least(lowest[i].price + rules.gap(worse, member), :stay_above(worse.id))
    }

    lowest[at] = least
  }

  lowest
}

// Whether two worse ones are out of order, and the first rounded price that's over both of theirs
// is over this one's too.
fn blocks_mending(family: Family, at: Int, price: Amount, rules: Rules) -> Bool {
  worse = family.below(at)
  worse.any(i => {
    one = family.members[i]
    one.price() is some(theirs)
      and rules.round_up(theirs) > price
      and worse.any(other => family.members[other].clashes_with(one))
  })
}

// The positions and prices of the members that are stuck. Those are the ones that can't be edited,
// and any that those leave no rounded price for.
fn pinned_in(family: Family, rules: Rules) -> Map<Int, Amount> {
  var pinned = Map<Int, Amount>()
  loop {
    known = pinned.size
    for at, member in family.members {
      if member.price() is some(price) and not can_move(family, at, pinned, rules) {
        pinned[at] = price
      }
    }

    if pinned.size == known { return pinned }
  }
}

fn can_move(family: Family, at: Int, pinned: Map<Int, Amount>, rules: Rules) -> Bool {
  var least = family.members[at].floor() else return false
  if pinned.is_empty() { return true }
  for i in family.below(at) {
    if pinned.get(i) is some(price) { least = max(least, price) }
  }

  not family.above(at).any(i => pinned.get(i) is some(price) and price < rules.round_up(least))
}

// The least that each member can end up at without breaking a floor or the order. That's a rounded
// price, unless it's the one that the member has already.
fn rounded_minimums(family: Family, pinned: Map<Int, Amount>, rules: Rules) -> List<Target> {
  var minimums = own_minimums(family)
  for at, member in family.members {
    if member.state is :fixed(_) { continue }
    var least = minimums[at]
    for i in family.below(at) {
      worse = family.members[i]
      least.at_least(minimums[i].price, :stay_above(worse.id))
      if pinned.get(i) is some(price)
          and (member.state is :returning(_, _) or member.clashes_with(worse)) {
        least.at_least(price, :stay_above(worse.id))
      }
    }

    if member.state is :sold_out(price, floor)
        and (least.price > price or blocks_mending(family, at, price, rules)) {
      least.at_least(floor, :floor)
    }

    sendable = rules.round_up(least.price)
    least.price = if member.price() is some(price) and least.price <= price {
      min(sendable, price)
    } else {
      sendable
    }

    minimums[at] = least
  }

  minimums
}

// An offer under `lowest` is ignored, since going part of the way would only give up margin.
fn competitive_price(member: Member, lowest: Zloty, rules: Rules) -> Target {
  // A paused seller is never followed: a cut is to the list price, or to beat someone else.
  claim result.price >= min(member.price() else member.list_price, member.list_price)
    or any offer in member.offers {
      not offer.is_paused and result.price == offer.price - rules.undercut
    }

  var target = Target { price: member.list_price, reason: :list_price }
  for offer in member.offers {
    if offer.is_paused {
      if member.price() is some(price) { target.at_most(price, :contest_paused(offer.seller)) }
    } else if offer.price >= lowest {
      target.at_most(
        offer.price - rules.undercut,
        :undercut(seller: offer.seller, price: offer.price),
      )
    }
  }

  target
}

// What each member would cost if there were nothing above it. One that's sold out has no reason to
// compete, so it only makes room for those below it.
fn wishes(family: Family, lowest: [Target], minimums: [Target], rules: Rules) -> List<Target> {
  var wishes = List<Target>()
  for at, member in family.members {
    var wish = match member.state {
      :in_stock(_, _, _) | :returning(_, _) => {
        // An offer counts only if it leaves room for the gaps, and for a price that may be sent.
        least_offer = max(lowest[at].price, rules.round_up(minimums[at].price))
        competitive_price(member, least_offer, rules)
      }
      :sold_out(price, floor) => {
        var room = Target { price, reason: :unchanged }
        for i in family.below(at) {
          worse = family.members[i]
          asked = rounded(worse, wishes[i], minimums[i], rules).price
          room.at_least(asked + rules.gap(worse, member), :stay_above(worse.id))
        }

        if room.price > price {
          room.at_least(floor, :floor)
          room.price = rules.round_up(room.price)
        }

        room
      }
      :fixed(price) => Target { price, reason: :unchanged }
    }

    wish.at_least(lowest[at].price, lowest[at].reason)
    wishes.push(wish)
  }

  wishes
}

// Returns a target for each member. A better phone's competition pulls the worse ones down with it,
// and a worse phone's floor pushes the better ones up. A target that's under its floor is never
// sent. That's so where a better listing that can't be edited leaves no room, or a sold-out one is
// staying put.
pub fn targets_for(family: Family, rules: Rules) -> List<Target> {
  lowest = lowest_prices(family, rules)
  pinned = if rules.end_in_9 { pinned_in(family, rules) } else { Map<Int, Amount>() }
  minimums = if rules.end_in_9 { rounded_minimums(family, pinned, rules) } else { copy lowest }
  var targets = wishes(family, lowest, minimums, rules)
  for at, member in reverse family.members {
    floor = member.floor() else continue
    var target = targets[at]
    above = family.above(at)
    for i in above {
      better = family.members[i]
      target.at_most(targets[i].price - rules.gap(member, better), :stay_below(better.id))
    }

    // Where there's too little room, the gaps give way before the floor and the order do.
    target.at_least(lowest[at].price, lowest[at].reason)
    for i in above {
      target.at_most(targets[i].price, :stay_below(family.members[i].id))
    }

    // Rounding comes last, so that the reason is the usual one unless a floor or the order objects.
    if rules.end_in_9 {
      least = minimums[at]
      target = rounded(member, target, least, rules)
      for i in above {
        cap = targets[i].price
        if target.price <= cap { continue }
        target.at_most(rules.round_down(cap), :stay_below(family.members[i].id))

        // No rounded price fits, but the one that it has already may.
        if least.price <= cap { target.at_least(least.price, :unchanged) }
      }
    }

    // If it can't be sent its target it stays where it is, and the worse ones have to fit under
    // that.
    if member.price() is some(price) and (target.price < floor or pinned.has(at)) {
      target.at_most(price, :unchanged)
    }

    if target.price > max_amount { target.price = rules.round_down(max_amount) }
    targets[at] = target
  }

  targets
}
