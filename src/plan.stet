// Chooses which targets are worth reaching, and ranks them.
import ./money { Zloty }
import ./routes { Move, Router }
import ./targets { Family, Member, Rules, Target }

// Why a listing needs an edit. The lowest rank is the most pressing.
pub table Need | rank: Int | is_mending: Bool {
  under_floor  | 0         | true
  out_of_order | 1         | true
  sold_out     | 2         | false
  restocked    | 3         | false
  off_target   | 3         | false
}

claim Need.under_floor.rank < Need.out_of_order.rank < Need.sold_out.rank < Need.off_target.rank
claim Need.restocked.rank == Need.off_target.rank

fn take_off(member: Member) -> Move {
  Move { listing: member.id, to: :off_sale, reason: :sold_out, prepares_for: none }
}

// The edits that meet one listing's need. Any of its own is the last, and the others clear its way.
pub data Group { goal: Text, need: Need, stake: Zloty, moves: List<Move> }

pub data Plan {
  groups: List<Group>,        // the most valuable first
  stuck: List<(Text, Need)>,  // listings that have to be mended or brought back, and can't be
}

// Whether the second group should get scarce edits before the first. Less than a grosz for each
// edit makes no difference.
spec fn is_outranked(first: Group, second: Group) -> Bool {
  second.need.rank < first.need.rank
    or (second.need.rank == first.need.rank
      and second.stake.units / max(second.moves.size, 1)
        > first.stake.units / max(first.moves.size, 1))
}

// `leaving` has the listings that are to be taken off sale, in the shop file's order. They're in no
// family, so the targets leave them out.
pub fn make(families: [Family], leaving: [Member], rules: Rules) -> Plan {
  claim every later in 0..result.groups.size {
    every earlier in 0..later {
      not is_outranked(result.groups[earlier], result.groups[later])
    }
  }

  var plan = Plan { groups: [], stuck: [] }
  for family in families {
    model = family.members.first()?.product.model
    plan.add_family(family, leaving.filter(one => one.product.model == model), rules)
  }

  plan.add_leaving(families, leaving)
  plan.groups.sort_by(group => (group.need.rank, -group.stake.div(group.moves.size, :down).units))
  plan
}

fn Plan.add_family(edit self, family: Family, leaving: [Member], rules: Rules) {
  targets = family.targets(rules)
  router = Router(family, targets, rules)
  var groups = List<Group>()
  for at, member in family.members {
    if not member.is_returning { continue }
    group = bring_back(router, at) else {
      // It stays off sale, so no relative's target may allow for it.
      @stuck.push((member.id, :restocked))
      return @add_family(Family(family.members.filter(one => one.id != member.id)), leaving, rules)
    }

    groups.push(group)
  }

  var blocked = List<(Int, Need)>()
  for at, member in family.members {
    if member.is_returning { continue }
    stake = stake_of(member, targets[at])
    need = need_of(router, leaving, at, stake, rules) else continue
    moves = if need.is_mending { mend(router, leaving, at, need) } else { router.to_target(at) }

    if moves is some(found) {
      if not found.is_empty() {
        groups.push(Group { goal: member.id, need, stake, moves: found })
      }
    } else if need.is_mending {
      blocked.push((at, need))
    }
  }

  // With no direct way to mend a listing, there may still be a long one.
  can_move = if blocked.is_empty() { Set<Int>() } else { router.movable() }

  for (at, need) in blocked {
    member = family.members[at]
    if not can_move.has(at) {
      if need is :under_floor or router.clashes(at).any(other => not can_move.has(other)) {
        @stuck.push((member.id, need))
      }
    } else if groups.all(group => group.need.rank > need.rank) {
      // This is the last resort, since other mending that's as pressing may clear the way.
      moves = router.untangle(at, router.targets[at]) else panic("it can move")
      stake = stake_of(member, targets[at])
      groups.push(Group {
        goal: member.id,
        need,
        stake,
        moves: after_taking_off(family, leaving, moves),
      })
    }
  }

  @groups.append(groups)
}

fn stake_of(member: Member, target: Target) -> Zloty {
  (target.price - member.price).abs() * member.phones_at_stake
}

// Returns none if no price can cover its floor and keep the order.
fn bring_back(router: Router, goal: Int) -> Group? {
  moves = try (router.to_target(goal)
    else router.after_making_way(goal)
    else router.untangle(goal, router.targets[goal]))
  price = moves.last()?.to.price() else panic("its own move is the last")
  member = router.family.members[goal]
  Group { goal: member.id, need: :restocked, stake: price * member.phones_at_stake, moves }
}

// Taking a listing off mends the order, if it clashes with one that no other mending will move.
fn Plan.add_leaving(edit self, families: [Family], leaving: [Member]) {
  var mended = Set<Text>()
  for group in @groups {
    if group.need.is_mending { mended.extend(group.moves.map(move => move.listing)) }
  }

  for one in leaving {
    is_mending = is_out_of_order(one, leaving, mended)
      or families.any(family => is_out_of_order(one, family.members, mended))
    if is_mending { mended.add(one.id) }
    need: Need = if is_mending { :out_of_order } else { :sold_out }
    @groups.push(Group { goal: one.id, need, stake: 0, moves: [take_off(one)] })
  }
}

fn is_out_of_order(one: Member, others: [Member], except: Set<Text>) -> Bool {
  others.any(other => other.clashes_with(one.product, one.price) and not except.has(other.id))
}

fn need_of(router: Router, leaving: [Member], at: Int, stake: Zloty, rules: Rules) -> Need? {
  members = router.family.members
  price = members[at].price
  floor = try members[at].floor
  if price < floor and members[at].phones_at_stake > 0 { return :under_floor }
  if not router.clashes(at).is_empty() { return :out_of_order }
  if leaving.any(one => one.clashes_with(members[at].product, price)) { return :out_of_order }
  if stake > 0 and stake >= rules.min_stake { :off_target } else { none }
}

// Returns no moves if it's for other listings to move, and none if there's no direct way.
fn mend(router: Router, leaving: [Member], goal: Int, need: Need) -> List<Move>? {
  if need is :out_of_order and router.clashes(goal).is_empty() {
    member = router.family.members[goal]
    return leaving
      .filter(one => one.clashes_with(member.product, member.price))
      .map(one => take_off(one))
  }

  after_taking_off(router.family, leaving, try reprice_to_mend(router, goal, need))
}

// Any other taking off waits for mending, so those that are in its way have to be part of it.
fn after_taking_off(family: Family, leaving: [Member], moves: List<Move>) -> List<Move> {
  in_the_way = leaving.filter(one => moves.any(move => {
    move.to is :on_sale(price)
      and one.clashes_with(family.members[family.position_of(move.listing)].product, price)
  }))

  in_the_way.map(one => take_off(one)) + moves
}

fn reprice_to_mend(router: Router, goal: Int, need: Need) -> List<Move>? {
  if router.to_target(goal) is some(moves) and not moves.is_empty() { return moves }

  others = router.clashes(goal)
  is_on_target =
    need is :out_of_order and router.family.members[goal].price == router.targets[goal].price
  if is_on_target and others.all(other => router.to_target(other) is not none) { return [] }

  if router.near_target(goal) is some(move) { return [move] }
  if others.any(other => router.near_target(other) is not none) { return [] }

  router.after_lifting(goal)
}
