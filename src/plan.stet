// Chooses which targets are worth reaching, and ranks them.
import ./family { Family, Member }
import ./money { Zloty }
import ./routes { Move, Router }
import ./targets { Pricing, Target, targets_for }

// Why a listing needs an edit. The lowest rank is the most pressing.
pub table Need | rank: Int | is_mending: Bool {
  under_floor  | 0         | true
  out_of_order | 1         | true
  sold_out     | 2         | false
  restocked    | 3         | false
  off_target   | 3         | false
}

claim Need.under_floor.rank < Need.out_of_order.rank < Need.sold_out.rank < Need.off_target.rank
claim Need.restocked.rank == Need.off_target.rank

// The edits that meet one listing's need. Any of its own is the last, and the others clear its way.
pub data Group { goal: Text, need: Need, stake: Zloty, moves: List<Move> }

pub data Plan {
  groups: List<Group>,        // the most valuable first
  stuck: List<(Text, Need)>,  // listings that have to be mended or brought back, and can't be
}

// Whether the second group should get scarce edits before the first. Less than a grosz for each
// edit makes no difference.
spec fn is_outranked(first: Group, second: Group) -> Bool {
  second.need.rank < first.need.rank
    or (second.need.rank == first.need.rank
      and second.stake.units / max(second.moves.size, 1)
        > first.stake.units / max(first.moves.size, 1))
}

// `leaving` has the listings that are to be taken off sale, in the shop file's order. They're in no
// family, so the targets leave them out.
pub fn make(take families: List<Family>, leaving: [Member], pricing: Pricing) -> Plan {
  claim every later in 0..result.groups.size {
    every earlier in 0..later {
      not is_outranked(result.groups[earlier], result.groups[later])
    }
  }

  var plan = Plan { groups: [], stuck: [] }
  for edit family in families {
    model = family.members.first()?.product.model
    leaving_model = leaving.filter(one => one.product.model == model)
    targets = plan.add_returning(edit family, pricing)
    router = Router(family, targets, pricing)
    var to_mend = List<Goal>()
    for at in 0..family.members.size {
      goal = goal_for(router, at, leaving_model, pricing) else continue
      if goal.need.is_mending { to_mend.push(goal) } else { plan.add_repricing(router, goal) }
    }

    if not to_mend.is_empty() { plan.add_mending(router, to_mend, leaving_model) }
  }

  plan.add_leaving(families, leaving)
  plan.groups.sort_by(group => (group.need.rank, -group.stake.div(group.moves.size, :down).units))
  plan
}

// ## Bringing back

// Returns the family's targets. A listing that can't come back is taken out of the family first,
// since no relative's target may allow for one that stays off sale.
fn Plan.add_returning(edit self, edit family: Family, pricing: Pricing) -> List<Target> {
  loop {
    targets = targets_for(family, pricing)
    match bring_all_back(family, targets, pricing) {
      :all_back(groups) => {
        @groups.append(groups)
        return targets
      }
      :stranded(listing) => {
        @stuck.push((listing, :restocked))
        family = Family(family.members.filter(one => one.id != listing))
      }
    }
  }
}

type Comeback = all_back(List<Group>) | stranded(listing: Text)

fn bring_all_back(family: Family, targets: [Target], pricing: Pricing) -> Comeback {
  var groups = List<Group>()
  for at, member in family.members {
    :returning(_, phones_at_stake) = member.state else continue
    router = Router(family, targets, pricing)
    moves = router.bring_back(at) else return :stranded(listing: member.id)
    price = moves.last()?.to.price() else panic("its own move is the last")
    stake = price * phones_at_stake
    groups.push(Group { goal: member.id, need: :restocked, stake, moves })
  }

  :all_back(groups)
}

// ## Repricing and mending

// A listing that's on sale and needs an edit, and its position in its family.
data Goal { at: Int, listing: Str, need: Need, stake: Zloty }

fn Goal.met_by(self, take moves: List<Move>) -> Group {
  Group { goal: @listing, need: @need, stake: @stake, moves }
}

// Returns none unless this member is on sale, and needs an edit that it could be sent.
fn goal_for(router: Router, at: Int, leaving: [Member], pricing: Pricing) -> Goal? {
  member = router.family.members[at]
  stake: Zloty = match member.state {
    :in_stock(price, _, phones) => (router.targets[at].price - price).abs() * phones
    :sold_out(_, _) => 0
    :fixed(_) | :returning(_, _) => return none
  }

  need: Need = if member.is_under_floor() {
    :under_floor
  } else if not router.clashes(at).is_empty() or leaving.any(one => one.clashes_with(member)) {
    :out_of_order
  } else if stake > 0 and stake >= pricing.min_stake {
    :off_target
  } else {
    return none
  }

  Goal { at, listing: member.id, need, stake }
}

fn Plan.add_repricing(edit self, router: Router, goal: Goal) {
  moves = router.reprice(goal.at)
  if not moves.is_empty() { @groups.push(goal.met_by(moves)) }
}

fn Plan.add_mending(edit self, router: Router, goals: [Goal], leaving: [Member]) {
  can_move = router.movable()
  var groups = List<Group>(), put_off = List<Goal>()
  for goal in goals {
    // It may be out of order only with listings that are leaving.
    if goal.need is :out_of_order and router.clashes(goal.at).is_empty() {
      member = router.family.members[goal.at]
      in_the_way = leaving.filter(one => one.clashes_with(member))
      groups.push(goal.met_by(in_the_way.map(one => take_off(one))))
      continue
    }

    match router.mend(goal.at, can_move) {
      :by(moves) => groups.push(goal.met_by(after_taking_off(router.family, leaving, moves)))
      :by_last_resort => put_off.push(goal)
      :left_to_relatives => {}
      :stuck => @stuck.push((goal.listing, goal.need))
    }
  }

  // The last resort waits for any other mending that's as pressing, which may clear the way.
  for goal in put_off {
    if groups.any(group => group.need.rank <= goal.need.rank) { continue }
    moves = router.last_resort(goal.at) else panic("it can move")
    groups.push(goal.met_by(after_taking_off(router.family, leaving, moves)))
  }

  @groups.append(groups)
}

// ## Taking off

fn take_off(member: Member) -> Move {
  Move { listing: member.id, to: :off_sale, reason: :sold_out, prepares_for: none }
}

// Any other taking off waits for mending, so those that are in its way have to be part of it.
fn after_taking_off(family: Family, leaving: [Member], moves: List<Move>) -> List<Move> {
  in_the_way = leaving.filter(one => moves.any(move => {
    move.to is :on_sale(price)
      and one.clashes_at(family.members[family.position_of(move.listing)].product, price)
  }))

  in_the_way.map(one => take_off(one)) + moves
}

// Taking a listing off mends the order, if it clashes with one that no other mending will move.
fn Plan.add_leaving(edit self, families: [Family], leaving: [Member]) {
  var mended = Set<Text>()
  for group in @groups {
    if group.need.is_mending { mended.extend(group.moves.map(move => move.listing)) }
  }

  for one in leaving {
    is_mending = is_out_of_order(one, leaving, mended)
      or families.any(family => is_out_of_order(one, family.members, mended))
    if is_mending { mended.add(one.id) }
    need: Need = if is_mending { :out_of_order } else { :sold_out }
    @groups.push(Group { goal: one.id, need, stake: 0, moves: [take_off(one)] })
  }
}

fn is_out_of_order(one: Member, others: [Member], except: Set<Text>) -> Bool {
  others.any(other => other.clashes_with(one) and not except.has(other.id))
}
