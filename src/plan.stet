// Chooses which targets are worth reaching, and finds a safe order of edits for each.
import ./board { Showing }
import ./money { Amount, Zloty, max_amount }
import ./product { Product }
import ./targets { Family, Member, Reason, Rules, Target }

// Why a listing needs an edit. The lowest rank is the most pressing.
pub table Need | rank: Int | is_mending: Bool {
  under_floor  | 0         | true
  out_of_order | 1         | true
  sold_out     | 2         | false
  restocked    | 3         | false
  off_target   | 3         | false
}

claim Need.under_floor.rank < Need.out_of_order.rank < Need.sold_out.rank < Need.off_target.rank
claim Need.restocked.rank == Need.off_target.rank

// A cut to a better listing, or the price that one comes back at, which is still to be sent.
pub data ComingCut { product: Product, price: Amount }

pub data Move { listing: Text, to: Showing, reason: Reason, prepares_for: ComingCut? }

fn take_off(member: Member) -> Move {
  Move { listing: member.id, to: :off_sale, reason: :sold_out, prepares_for: none }
}

// The edits that meet one listing's need. Any of its own is the last, and the others clear its way.
pub data Group { goal: Text, need: Need, stake: Zloty, moves: List<Move> }

pub data Plan {
  groups: List<Group>,        // the most valuable first
  stuck: List<(Text, Need)>,  // listings that have to be mended or brought back, and can't be
}

// Whether the second group should get scarce edits before the first. Less than a grosz for each
// edit makes no difference.
spec fn is_outranked(first: Group, second: Group) -> Bool {
  second.need.rank < first.need.rank
    or (second.need.rank == first.need.rank
      and second.stake.units / max(second.moves.size, 1)
        > first.stake.units / max(first.moves.size, 1))
}

// `leaving` has the listings that are to be taken off sale, in the shop file's order. They're in no
// family, so the targets leave them out.
pub fn make(families: [Family], leaving: [Member], rules: Rules) -> Plan {
  claim every later in 0..result.groups.size {
    every earlier in 0..later {
      not is_outranked(result.groups[earlier], result.groups[later])
    }
  }

  var plan = Plan { groups: [], stuck: [] }
  for family in families {
    model = family.members.first()?.product.model
    plan.add_family(family, leaving.filter(one => one.product.model == model), rules)
  }

  plan.add_leaving(families, leaving)
  plan.groups.sort_by(group => (group.need.rank, -group.stake.div(group.moves.size, :down).units))
  plan
}

fn Plan.add_family(edit self, family: Family, leaving: [Member], rules: Rules) {
  targets = family.targets(rules)
  var groups = List<Group>()
  for at, member in family.members {
    if not member.is_returning { continue }
    group = bring_back(family, targets, at, rules) else {
      // It stays off sale, so no relative's target may allow for it.
      @stuck.push((member.id, :restocked))
      return @add_family(Family(family.members.filter(one => one.id != member.id)), leaving, rules)
    }

    groups.push(group)
  }

  var blocked = List<(Int, Need)>()
  for at, member in family.members {
    if member.is_returning { continue }
    stake = stake_of(member, targets[at])
    need = need_of(family, leaving, at, stake, rules) else continue
    moves = if need.is_mending {
      mend(family, leaving, targets, at, need, rules)
    } else {
      route(family, targets, at, rules)
    }

    if moves is some(found) {
      if not found.is_empty() {
        groups.push(Group { goal: member.id, need, stake, moves: found })
      }
    } else if need.is_mending {
      blocked.push((at, need))
    }
  }

  // With no direct way to mend a listing, there may still be a long one.
  can_move = if blocked.is_empty() { Set<Int>() } else { movable(family, targets, Set(), rules) }
  for (at, need) in blocked {
    member = family.members[at]
    if not can_move.has(at) {
      if need is :under_floor or clashes(family, at).any(other => not can_move.has(other)) {
        @stuck.push((member.id, need))
      }
    } else if groups.all(group => group.need.rank > need.rank) {
      // This is the last resort, since other mending that's as pressing may clear the way.
      moves = untangle(family, targets, at, targets[at], Set(), rules) else panic("it can move")
      stake = stake_of(member, targets[at])
      groups.push(Group {
        goal: member.id,
        need,
        stake,
        moves: after_taking_off(family, leaving, moves),
      })
    }
  }

  @groups.append(groups)
}

fn stake_of(member: Member, target: Target) -> Zloty {
  (target.price - member.price).abs() * member.phones_at_stake
}

// Returns none if no price can cover its floor and keep the order.
fn bring_back(family: Family, targets: [Target], goal: Int, rules: Rules) -> Group? {
  moves = try (route(family, targets, goal, rules)
    else come_back_near(family, targets, goal, rules)
    else untangle(family, targets, goal, targets[goal], Set(), rules))
  price = moves.last()?.to.price() else panic("its own move is the last")
  member = family.members[goal]
  Group { goal: member.id, need: :restocked, stake: price * member.phones_at_stake, moves }
}

// Taking a listing off mends the order, if it clashes with one that no other mending will move.
fn Plan.add_leaving(edit self, families: [Family], leaving: [Member]) {
  var mended = Set<Text>()
  for group in @groups {
    if group.need.is_mending { mended.extend(group.moves.map(move => move.listing)) }
  }

  for one in leaving {
    is_mending = is_out_of_order(one, leaving, mended)
      or families.any(family => is_out_of_order(one, family.members, mended))
    if is_mending { mended.add(one.id) }
    need: Need = if is_mending { :out_of_order } else { :sold_out }
    @groups.push(Group { goal: one.id, need, stake: 0, moves: [take_off(one)] })
  }
}

fn is_out_of_order(one: Member, others: [Member], except: Set<Text>) -> Bool {
  others.any(other => other.clashes_with(one.product, one.price) and not except.has(other.id))
}

fn need_of(family: Family, leaving: [Member], at: Int, stake: Zloty, rules: Rules) -> Need? {
  members = family.members
  price = members[at].price
  floor = try members[at].floor
  if price < floor and members[at].phones_at_stake > 0 { return :under_floor }
  if not clashes(family, at).is_empty() { return :out_of_order }
  if leaving.any(one => one.clashes_with(members[at].product, price)) { return :out_of_order }
  if stake > 0 and stake >= rules.min_stake { :off_target } else { none }
}

// The positions of the members whose prices are out of order with this one's.
fn clashes(family: Family, at: Int) -> List<Int> {
  in_the_way_of(family, at, family.members[at].price)
}

// Returns no moves if it's for other listings to move, and none if there's no direct way.
fn mend(
  family: Family,
  leaving: [Member],
  targets: [Target],
  goal: Int,
  need: Need,
  rules: Rules,
) -> List<Move>? {
  if need is :out_of_order and clashes(family, goal).is_empty() {
    member = family.members[goal]
    return leaving
      .filter(one => one.clashes_with(member.product, member.price))
      .map(one => take_off(one))
  }

  after_taking_off(family, leaving, try reprice_to_mend(family, targets, goal, need, rules))
}

// Any other taking off waits for mending, so those that are in its way have to be part of it.
fn after_taking_off(family: Family, leaving: [Member], moves: List<Move>) -> List<Move> {
  in_the_way = leaving.filter(one => moves.any(move => {
    move.to is :on_sale(price)
      and one.clashes_with(family.members[family.position_of(move.listing)].product, price)
  }))

  in_the_way.map(one => take_off(one)) + moves
}

fn reprice_to_mend(
  family: Family,
  targets: [Target],
  goal: Int,
  need: Need,
  rules: Rules,
) -> List<Move>? {
  if route(family, targets, goal, rules) is some(moves) and not moves.is_empty() { return moves }

  others = clashes(family, goal)
  is_on_target = need is :out_of_order and family.members[goal].price == targets[goal].price
  if is_on_target and others.all(other => route(family, targets, other, rules) is not none) {
    return []
  }

  if nearest_move(family, targets[goal], goal, rules) is some(move) { return [move] }
  if others.any(other => nearest_move(family, targets[other], other, rules) is not none) {
    return []
  }

  lift_and_mend(family, targets, goal, rules)
}

// Returns none if a listing that can't be edited is in the way.
fn route(family: Family, targets: [Target], goal: Int, rules: Rules) -> List<Move>? {
  if targets[goal].price < try family.members[goal].floor { return none }

  var prices = family.members.map(member => Zloty(member.price)), moves = List<Move>()
  var is_off_sale = family.members[goal].is_returning
  if not is_off_sale and prices[goal] == targets[goal].price { return [] }

  while is_off_sale or prices[goal] != rules.round_up(targets[goal].price) {
    (at, step) = try next_step(family, targets, prices, goal, rules)
    prices[at] = step.price
    if at == goal { is_off_sale = false }
    moves.push(Move {
      listing: family.members[at].id,
      to: :on_sale(step.price),
      reason: step.reason,
      prepares_for: coming_cut(family, targets, at),
    })
  }

  moves
}

// Moves a listing whose target is out of reach, by going as near to it as the other prices allow.
// Returns none if they allow no price that covers its floor.
fn nearest_move(
  family: Family,
  target: Target,
  at: Int,
  rules: Rules,
  ignoring: Set<Int> = Set(),
) -> Move? {
  members = family.members
  above = family.on_sale_above(at).filter(i => not ignoring.has(i))
  below = family.on_sale_below(at).filter(i => not ignoring.has(i))
  var step = target
  for i in above { step.at_most(members[i].price, :stay_below(members[i].id)) }
  step.price = rules.round_down(step.price)
  step.at_least(try members[at].floor, :floor)
  for i in below { step.at_least(members[i].price, :stay_above(members[i].id)) }
  step.price = rules.round_up(step.price)
  if step.price > max_amount { return none }
  if above.any(i => members[i].price < step.price) { return none }

  Move {
    listing: members[at].id,
    to: :on_sale(step.price),
    reason: step.reason,
    prepares_for: none,
  }
}

// Mends a listing whose target is out of reach, once the better ones that are under its floor have
// risen to their own targets. They may only be off target, but their edits are part of the mending.
fn lift_and_mend(family: Family, targets: [Target], goal: Int, rules: Rules) -> List<Move>? {
  floor = try family.members[goal].floor
  var members = family.members, moves = List<Move>()
  for better in family.on_sale_above(goal) {
    if members[better].price >= rules.round_up(floor) { continue }
    rises = try route(Family(copy members), targets, better, rules)
    suppose_made(edit members, rises)
    moves.append(rises)
  }

  moves + [try nearest_move(Family(members), targets[goal], goal, rules)]
}

// Brings back a listing whose target is out of reach, once the relatives that are in its way have
// gone as near to their own targets as they can.
fn come_back_near(family: Family, targets: [Target], goal: Int, rules: Rules) -> List<Move>? {
  var members = family.members, moves = List<Move>()
  for at in in_the_way_of(family, goal, targets[goal].price) {
    so_far = Family(copy members)
    steps = route(so_far, targets, at, rules) else {
      nearest = nearest_move(so_far, targets[at], at, rules) else continue
      if nearest.to.price() == members[at].price { continue }
      [nearest]
    }

    suppose_made(edit members, steps)
    moves.append(steps)
  }

  moves + [try nearest_move(Family(members), targets[goal], goal, rules)]
}

// The positions of the members that some series of safe edits could move, while those in `held`
// stay where they are. One edit puts a listing over its floor and in order with all of its
// relatives. From then on it can get out of the way of any of them, so only the others are
// obstacles.
fn movable(family: Family, targets: [Target], held: Set<Int>, rules: Rules) -> Set<Int> {
  var found = Set<Int>()
  loop {
    known = found.size
    for at, target in targets {
      if found.has(at) or held.has(at) { continue }
      if nearest_move(family, target, at, rules, ignoring: found) is not none { found.add(at) }
    }

    if found.size == known { return found }
  }
}

// Whether it's off sale, under its floor or out of order, even if it's sold out.
fn is_tangled(family: Family, at: Int) -> Bool {
  member = family.members[at]
  member.is_returning
    or (member.floor is some(floor) and member.price < floor)
    or not clashes(family, at).is_empty()
}

// Puts a listing right, as near to `wanted` as the ones that can't move allow. Relatives that are
// in its way are untangled first, and then step aside. Returns none only if no safe edits could
// move it while those in `held` stay where they are.
fn untangle(
  family: Family,
  targets: [Target],
  goal: Int,
  wanted: Target,
  take held: Set<Int>,
  rules: Rules,
) -> List<Move>? {
  held.add(goal)
  can_move = movable(family, targets, held, rules)
  var members = family.members, moves = List<Move>()
  loop {
    so_far = Family(copy members)
    price = try price_to_clear_for(so_far, goal, wanted, can_move, rules)
    in_the_way = in_the_way_of(so_far, goal, price)
    at = in_the_way.first_where(i => is_tangled(so_far, i)) else in_the_way.first() else {
      if is_tangled(so_far, goal) { moves.push(try nearest_move(so_far, wanted, goal, rules)) }
      return moves
    }

    var aside = targets[at]
    if members[at].price < price {
      aside.at_least(price, :stay_above(members[goal].id))
    } else {
      aside.at_most(price, :stay_below(members[goal].id))
    }

    steps: List<Move> = if is_tangled(so_far, at) {
      try untangle(so_far, targets, at, aside, copy held, rules)
    } else {
      [try nearest_move(so_far, aside, at, rules)]
    }

    suppose_made(edit members, steps)
    moves.append(steps)
  }
}

// The nearest price to `wanted` that those in `can_move` could all get out of the way of.
fn price_to_clear_for(
  family: Family,
  goal: Int,
  take wanted: Target,
  can_move: Set<Int>,
  rules: Rules,
) -> Amount? {
  for i in family.on_sale_below(goal) {
    worse = family.members[i]
    if worse.floor is some(floor) {
      wanted.at_least(rules.round_up(min(floor, worse.price)), :stay_above(worse.id))
    }
  }

  nearest_move(family, wanted, goal, rules, ignoring: can_move)?.to.price()
}

// The positions of the members that would be out of order with this one at that price, in the order
// that they can move out of its way.
fn in_the_way_of(family: Family, at: Int, price: Zloty) -> List<Int> {
  family.on_sale_above(at).reversed().filter(i => family.members[i].price < price)
    + family.on_sale_below(at).filter(i => family.members[i].price > price)
}

fn suppose_made(edit members: List<Member>, moves: [Move]) {
  for move in moves {
    edit moved = members.first_where(one => one.id == move.listing) else panic("it's a relative")
    moved.price = move.to.price() else panic("no member of a family is taken off")
  }
}

// The cut that pulls this listing's target down, perhaps by way of those in between.
fn coming_cut(family: Family, targets: [Target], at: Int) -> ComingCut? {
  var leader = at
  while targets[leader].reason is :stay_below(better) { leader = family.position_of(better) }

  member = family.members[leader]
  is_cut = member.is_returning or targets[leader].price < member.price
  if leader == at or not is_cut { return none }
  ComingCut { product: member.product, price: targets[leader].price }
}

// Follows whatever is in the goal's way, to a listing that can move now. So rises start with the
// best phone, and cuts with the worst.
fn next_step(
  family: Family,
  targets: [Target],
  prices: [Zloty],
  goal: Int,
  rules: Rules,
) -> (Int, Target)? {
  var at = goal, is_making_headroom = false
  loop {
    var step = targets[at]

    // If the prices began out of order, a listing may have to go past its target for a while, since
    // no edit may leave it under a worse one.
    if is_making_headroom {
      for i in family.on_sale_below(at) {
        step.at_least(rules.round_up(prices[i]), :stay_above(family.members[i].id))
      }
    }

    // A target that isn't rounded is a price that the listing had, and can't be sent back to.
    step.price = rules.round_up(step.price)
    if step.price < try family.members[at].floor or step.price > max_amount { return none }
    if family.on_sale_above(at).last_where(i => prices[i] < step.price) is some(better) {
      (at, is_making_headroom) = (better, true)
    } else if family.on_sale_below(at).first_where(i => prices[i] > step.price) is some(worse) {
      at = worse
    } else {
      return (at, step)
    }
  }
}
