// Finds a safe order of edits that takes a listing to its target, or as near to it as it can go.
import ./board { Showing }
import ./money { Amount, Zloty, max_amount }
import ./product { Product }
import ./targets { Family, Member, Reason, Rules, Target }

// A cut to a better listing, or the price that one comes back at, which is still to be sent.
pub data ComingCut { product: Product, price: Amount }

pub data Move { listing: Text, to: Showing, reason: Reason, prepares_for: ComingCut? }

// The positions of the members whose prices are out of order with this one's.
pub fn clashes(family: Family, at: Int) -> List<Int> {
  in_the_way_of(family, at, family.members[at].price)
}

// Returns none if a listing that can't be edited is in the way.
pub fn route(family: Family, targets: [Target], goal: Int, rules: Rules) -> List<Move>? {
  if targets[goal].price < try family.members[goal].floor { return none }

  var prices = family.members.map(member => Zloty(member.price)), moves = List<Move>()
  var is_off_sale = family.members[goal].is_returning
  if not is_off_sale and prices[goal] == targets[goal].price { return [] }

  while is_off_sale or prices[goal] != rules.round_up(targets[goal].price) {
    (at, step) = try next_step(family, targets, prices, goal, rules)
    prices[at] = step.price
    if at == goal { is_off_sale = false }
    moves.push(Move {
      listing: family.members[at].id,
      to: :on_sale(step.price),
      reason: step.reason,
      prepares_for: coming_cut(family, targets, at),
    })
  }

  moves
}

// Moves a listing whose target is out of reach, by going as near to it as the other prices allow.
// Returns none if they allow no price that covers its floor.
pub fn nearest_move(
  family: Family,
  target: Target,
  at: Int,
  rules: Rules,
  ignoring: Set<Int> = Set(),
) -> Move? {
  members = family.members
  above = family.on_sale_above(at).filter(i => not ignoring.has(i))
  below = family.on_sale_below(at).filter(i => not ignoring.has(i))
  var step = target
  for i in above { step.at_most(members[i].price, :stay_below(members[i].id)) }
  step.price = rules.round_down(step.price)
  step.at_least(try members[at].floor, :floor)
  for i in below { step.at_least(members[i].price, :stay_above(members[i].id)) }
  step.price = rules.round_up(step.price)
  if step.price > max_amount { return none }
  if above.any(i => members[i].price < step.price) { return none }

  Move {
    listing: members[at].id,
    to: :on_sale(step.price),
    reason: step.reason,
    prepares_for: none,
  }
}

// Mends a listing whose target is out of reach, once the better ones that are under its floor have
// risen to their own targets. They may only be off target, but their edits are part of the mending.
pub fn lift_and_mend(family: Family, targets: [Target], goal: Int, rules: Rules) -> List<Move>? {
  floor = try family.members[goal].floor
  var members = family.members, moves = List<Move>()
  for better in family.on_sale_above(goal) {
    if members[better].price >= rules.round_up(floor) { continue }
    rises = try route(Family(copy members), targets, better, rules)
    suppose_made(edit members, rises)
    moves.append(rises)
  }

  moves + [try nearest_move(Family(members), targets[goal], goal, rules)]
}

// Brings back a listing whose target is out of reach, once the relatives that are in its way have
// gone as near to their own targets as they can.
pub fn come_back_near(family: Family, targets: [Target], goal: Int, rules: Rules) -> List<Move>? {
  var members = family.members, moves = List<Move>()
  for at in in_the_way_of(family, goal, targets[goal].price) {
    so_far = Family(copy members)
    steps = route(so_far, targets, at, rules) else {
      nearest = nearest_move(so_far, targets[at], at, rules) else continue
      if nearest.to.price() == members[at].price { continue }
      [nearest]
    }

    suppose_made(edit members, steps)
    moves.append(steps)
  }

  moves + [try nearest_move(Family(members), targets[goal], goal, rules)]
}

// The positions of the members that some series of safe edits could move, while those in `held`
// stay where they are. One edit puts a listing over its floor and in order with all of its
// relatives. From then on it can get out of the way of any of them, so only the others are
// obstacles.
pub fn movable(family: Family, targets: [Target], held: Set<Int>, rules: Rules) -> Set<Int> {
  var found = Set<Int>()
  loop {
    known = found.size
    for at, target in targets {
      if found.has(at) or held.has(at) { continue }
      if nearest_move(family, target, at, rules, ignoring: found) is not none { found.add(at) }
    }

    if found.size == known { return found }
  }
}

// Whether it's off sale, under its floor or out of order, even if it's sold out.
fn is_tangled(family: Family, at: Int) -> Bool {
  member = family.members[at]
  member.is_returning
    or (member.floor is some(floor) and member.price < floor)
    or not clashes(family, at).is_empty()
}

// Puts a listing right, as near to `wanted` as the ones that can't move allow. Relatives that are
// in its way are untangled first, and then step aside. Returns none only if no safe edits could
// move it while those in `held` stay where they are.
pub fn untangle(
  family: Family,
  targets: [Target],
  goal: Int,
  wanted: Target,
  take held: Set<Int>,
  rules: Rules,
) -> List<Move>? {
  held.add(goal)
  can_move = movable(family, targets, held, rules)
  var members = family.members, moves = List<Move>()
  loop {
    so_far = Family(copy members)
    price = try price_to_clear_for(so_far, goal, wanted, can_move, rules)
    in_the_way = in_the_way_of(so_far, goal, price)
    at = in_the_way.first_where(i => is_tangled(so_far, i)) else in_the_way.first() else {
      if is_tangled(so_far, goal) { moves.push(try nearest_move(so_far, wanted, goal, rules)) }
      return moves
    }

    var aside = targets[at]
    if members[at].price < price {
      aside.at_least(price, :stay_above(members[goal].id))
    } else {
      aside.at_most(price, :stay_below(members[goal].id))
    }

    steps: List<Move> = if is_tangled(so_far, at) {
      try untangle(so_far, targets, at, aside, copy held, rules)
    } else {
      [try nearest_move(so_far, aside, at, rules)]
    }

    suppose_made(edit members, steps)
    moves.append(steps)
  }
}

// The nearest price to `wanted` that those in `can_move` could all get out of the way of.
fn price_to_clear_for(
  family: Family,
  goal: Int,
  take wanted: Target,
  can_move: Set<Int>,
  rules: Rules,
) -> Amount? {
  for i in family.on_sale_below(goal) {
    worse = family.members[i]
    if worse.floor is some(floor) {
      wanted.at_least(rules.round_up(min(floor, worse.price)), :stay_above(worse.id))
    }
  }

  nearest_move(family, wanted, goal, rules, ignoring: can_move)?.to.price()
}

// The positions of the members that would be out of order with this one at that price, in the order
// that they can move out of its way.
fn in_the_way_of(family: Family, at: Int, price: Zloty) -> List<Int> {
  family.on_sale_above(at).reversed().filter(i => family.members[i].price < price)
    + family.on_sale_below(at).filter(i => family.members[i].price > price)
}

fn suppose_made(edit members: List<Member>, moves: [Move]) {
  for move in moves {
    edit moved = members.first_where(one => one.id == move.listing) else panic("it's a relative")
    moved.price = move.to.price() else panic("no member of a family is taken off")
  }
}

// The cut that pulls this listing's target down, perhaps by way of those in between.
fn coming_cut(family: Family, targets: [Target], at: Int) -> ComingCut? {
  var leader = at
  while targets[leader].reason is :stay_below(better) { leader = family.position_of(better) }

  member = family.members[leader]
  is_cut = member.is_returning or targets[leader].price < member.price
  if leader == at or not is_cut { return none }
  ComingCut { product: member.product, price: targets[leader].price }
}

// Follows whatever is in the goal's way, to a listing that can move now. So rises start with the
// best phone, and cuts with the worst.
fn next_step(
  family: Family,
  targets: [Target],
  prices: [Zloty],
  goal: Int,
  rules: Rules,
) -> (Int, Target)? {
  var at = goal, is_making_headroom = false
  loop {
    var step = targets[at]

    // If the prices began out of order, a listing may have to go past its target for a while, since
    // no edit may leave it under a worse one.
    if is_making_headroom {
      for i in family.on_sale_below(at) {
        step.at_least(rules.round_up(prices[i]), :stay_above(family.members[i].id))
      }
    }

    // A target that isn't rounded is a price that the listing had, and can't be sent back to.
    step.price = rules.round_up(step.price)
    if step.price < try family.members[at].floor or step.price > max_amount { return none }
    if family.on_sale_above(at).last_where(i => prices[i] < step.price) is some(better) {
      (at, is_making_headroom) = (better, true)
    } else if family.on_sale_below(at).first_where(i => prices[i] > step.price) is some(worse) {
      at = worse
    } else {
      return (at, step)
    }
  }
}
