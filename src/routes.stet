// Finds a safe order of edits that takes a listing to its target, or as near to it as it can go.
import ./board { Showing }
import ./family { Family }
import ./money { Amount, Zloty, max_amount }
import ./product { Product }
import ./targets { Pricing, Reason, Target }

// A cut to a better listing, or the price that one comes back at, which is still to be sent.
pub data ComingCut { product: Product, price: Amount }

pub data Move { listing: Text, to: Showing, reason: Reason, prepares_for: ComingCut? }

// It names each listing by its position in the family. A search tries its moves out on a copy.
pub type Router {
  pub readonly family: read Family,
  pub readonly targets: [Target],
  pricing: Pricing,
  prices: List<Amount?>,  // after the moves that have been tried, and none while off sale
}

pub fn Router.new(family: Family, targets: [Target], pricing: Pricing) -> Router {
  Router { family, targets, pricing, prices: family.members.map(member => member.price()) }
}

// ## Which ways are tried, and in what order

// A listing that's only off its target does no harm where it is, so it goes there or nowhere.
pub fn Router.reprice(self, goal: Int) -> List<Move> { @to_target(goal) else [] }

// Returns none if no price can cover its floor and keep the order.
pub fn Router.bring_back(self, goal: Int) -> List<Move>? {
  if @to_target(goal) is some(moves) { return moves }

  // Its target is out of reach, but any safe price is better than staying off sale.
  if @after_making_way(goal) is some(moves) { return moves }

  // Its relatives may have to go further than their targets, or be mended themselves.
  @last_resort(goal)
}

// What can be done for a listing that's under its floor or out of order.
pub type Mending =
  | by(List<Move>)
  | by_last_resort     // There's no direct way, but `last_resort` will find a long one.
  | left_to_relatives  // The ones that it's out of order with can move instead.
  | stuck              // No series of safe edits could put it right.

// `can_move` is the answer of `movable`, which is the same for the whole family.
pub fn Router.mend(self, goal: Int, can_move: Set<Int>) -> Mending {
  // Targets are best, since they leave nothing to edit again. If this one is at its own already,
  // it's for the others to go to theirs.
  if @to_target(goal) is some(moves) and not moves.is_empty() { return :by(moves) }
  (others, is_under_floor) = (@clashes(goal), @family.members[goal].is_under_floor())
  is_on_target = not is_under_floor and @prices[goal] == @targets[goal].price
  if is_on_target and others.all(i => @to_target(i) is not none) { return :left_to_relatives }

  // A target is out of reach, but one edit to some other price may do, on either side of a clash.
  if @near_target(goal) is some(move) { return :by([move]) }
  if others.any(i => @near_target(i) is not none) { return :left_to_relatives }

  // One edit can't cover its floor while a better one costs less than that.
  if @after_lifting(goal) is some(moves) { return :by(moves) }

  // Relatives may have to go further than their targets, or be mended themselves.
  if can_move.has(goal) { return :by_last_resort }
  if is_under_floor or others.any(i => not can_move.has(i)) { :stuck } else { :left_to_relatives }
}

// This finds a way whenever there is one, but it may take many edits, and move relatives away from
// their targets.
pub fn Router.last_resort(self, goal: Int) -> List<Move>? { @untangle(goal, @targets[goal], Set()) }

// ## Going to the target

// Takes a listing to its target, after any relatives that are in its way have gone to theirs.
// Returns no moves if it's there already, and none if one of those targets can't be sent.
fn Router.to_target(self, goal: Int) -> List<Move>? {
  target = @targets[goal].price
  if target < try @family.members[goal].floor() { return none }
  if @prices[goal] == target { return [] }

  var so_far = copy self, moves = List<Move>()
  while so_far.prices[goal] != @pricing.round_up(target) {
    (at, step) = try so_far.next_step(goal)
    so_far.prices[at] = Amount(step.price)
    moves.push(@move(at, step, prepares_for: @coming_cut(at)))
  }

  moves
}

// Follows whatever is in the goal's way, to a listing that can move now. So rises start with the
// best phone, and cuts with the worst.
fn Router.next_step(self, goal: Int) -> (Int, Target)? {
  var at = goal, is_making_headroom = false
  loop {
    var step = @targets[at]

    // If the prices began out of order, a listing may have to go past its target for a while, since
    // no edit may leave it under a worse one.
    if is_making_headroom {
      for i in @family.below(at) {
        if @prices[i] is some(price) {
          step.at_least(@pricing.round_up(price), :stay_above(@id(i)))
        }
      }
    }

    // A target that isn't rounded is a price that the listing had, and can't be sent back to.
    step.price = @pricing.round_up(step.price)
    if step.price < try @family.members[at].floor() or step.price > max_amount { return none }
    if @family.above(at).last_where(i => @is_under(i, step.price)) is some(better) {
      (at, is_making_headroom) = (better, true)
    } else if @family.below(at).first_where(i => @is_over(i, step.price)) is some(worse) {
      at = worse
    } else {
      return (at, step)
    }
  }
}

// The cut that pulls this listing's target down, perhaps by way of those in between.
fn Router.coming_cut(self, at: Int) -> ComingCut? {
  var leader = at
  while @targets[leader].reason is :stay_below(better) { leader = @family.position_of(better) }

  price = @targets[leader].price
  is_cut = @prices[leader] is none or @is_over(leader, price)
  if leader == at or not is_cut { return none }
  ComingCut { product: @family.members[leader].product, price }
}

// ## Going near the target

// One edit that takes a listing as near to its target as the other prices allow. Returns none if
// they allow no price that covers its floor.
fn Router.near_target(self, at: Int) -> Move? { @move(at, try @nearest_price(at, @targets[at])) }

fn Router.nearest_price(self, at: Int, wanted: Target, ignoring: Set<Int> = Set()) -> Target? {
  floor = try @family.members[at].floor()
  var step = wanted, ceiling = max_amount
  for i in @family.above(at) {
    if @prices[i] is some(price) and not ignoring.has(i) {
      step.at_most(price, :stay_below(@id(i)))
      ceiling = min(ceiling, price)
    }
  }

  step.price = @pricing.round_down(step.price)
  step.at_least(floor, :floor)
  for i in @family.below(at) {
    if @prices[i] is some(price) and not ignoring.has(i) {
      step.at_least(price, :stay_above(@id(i)))
    }
  }

  step.price = @pricing.round_up(step.price)
  if step.price <= ceiling { step } else { none }
}

// The same, once each of these relatives has made way in its turn.
fn Router.near_target_after(
  self,
  goal: Int,
  relatives: [Int],
  make_way: fn(Router, Int) -> List<Move>?,
) -> List<Move>? {
  var so_far = copy self, moves = List<Move>()
  for at in relatives {
    steps = try make_way(so_far, at)
    so_far.suppose_made(steps)
    moves.append(steps)
  }

  moves + [try so_far.near_target(goal)]
}

// The better ones that are under this one's floor rise to their targets first. They may only be off
// target, but their edits are part of the mending.
fn Router.after_lifting(self, goal: Int) -> List<Move>? {
  floor = @pricing.round_up(try @family.members[goal].floor())
  @near_target_after(goal, @family.above(goal), (so_far, better) => {
    if so_far.is_under(better, floor) { so_far.to_target(better) } else { [] }
  })
}

// The relatives that are in the way of this one's target go as near to their own as they can first.
fn Router.after_making_way(self, goal: Int) -> List<Move>? {
  @near_target_after(goal, @in_the_way_of(goal, @targets[goal].price), (so_far, at) => {
    if so_far.to_target(at) is some(moves) { return moves }
    move = so_far.near_target(at) else return []
    if move.to.price() == so_far.prices[at] { [] } else { [move] }
  })
}

// ## Untangling

// Puts a listing right, as near to `wanted` as the ones that can't move allow. Relatives that are
// in its way are untangled first, and then step aside. Returns none only if no safe edits could
// move it while those in `held` stay where they are.
fn Router.untangle(self, goal: Int, wanted: Target, take held: Set<Int>) -> List<Move>? {
  held.add(goal)
  can_move = @movable(held)
  var so_far = copy self, moves = List<Move>()
  loop {
    price = try so_far.price_to_clear_for(goal, wanted, can_move)
    in_the_way = so_far.in_the_way_of(goal, price)
    at = in_the_way.first_where(i => so_far.is_tangled(i)) else in_the_way.first() else break

    var aside = @targets[at]
    if so_far.is_under(at, price) {
      aside.at_least(price, :stay_above(@id(goal)))
    } else {
      aside.at_most(price, :stay_below(@id(goal)))
    }

    steps: List<Move> = if so_far.is_tangled(at) {
      try so_far.untangle(at, aside, copy held)
    } else {
      [@move(at, try so_far.nearest_price(at, aside))]
    }

    so_far.suppose_made(steps)
    moves.append(steps)
  }

  if so_far.is_tangled(goal) {
    moves.push(@move(goal, try so_far.nearest_price(goal, wanted)))
  }

  moves
}

// The positions of the members that some series of safe edits could move, while those in `held`
// stay where they are. One edit puts a listing over its floor and in order with all of its
// relatives. From then on it can get out of the way of any of them, so only the others are
// obstacles. `pinned_members` in rounding.stet is more hopeful, and says why.
pub fn Router.movable(self, held: Set<Int> = Set()) -> Set<Int> {
  var found = Set<Int>()
  loop {
    known = found.size
    for at, target in @targets {
      if found.has(at) or held.has(at) { continue }
      if @nearest_price(at, target, ignoring: found) is not none { found.add(at) }
    }

    if found.size == known { return found }
  }
}

// The nearest price to `wanted` that those in `can_move` could all get out of the way of.
fn Router.price_to_clear_for(self, goal: Int, take wanted: Target, can_move: Set<Int>) -> Zloty? {
  for i in @family.below(goal) {
    if @prices[i] is some(price) and @family.members[i].floor() is some(floor) {
      wanted.at_least(@pricing.round_up(min(floor, price)), :stay_above(@id(i)))
    }
  }

  @nearest_price(goal, wanted, ignoring: can_move)?.price
}

// Whether it's off sale, under its floor or out of order, even if it's sold out.
fn Router.is_tangled(self, at: Int) -> Bool {
  price = @prices[at] else return true
  (@family.members[at].floor() is some(floor) and price < floor) or not @clashes(at).is_empty()
}

// ## The prices so far

// The positions of the members whose prices are out of order with this one's.
pub fn Router.clashes(self, at: Int) -> List<Int> {
  if @prices[at] is some(price) { @in_the_way_of(at, price) } else { [] }
}

// The positions of the members that would be out of order with this one at that price, in the order
// that they can move out of its way.
fn Router.in_the_way_of(self, at: Int, price: Zloty) -> List<Int> {
  @family.above(at).filter(i => @is_under(i, price)).reversed()
    + @family.below(at).filter(i => @is_over(i, price))
}

fn Router.is_under(self, at: Int, price: Zloty) -> Bool { @prices[at] is some(own) and own < price }
fn Router.is_over(self, at: Int, price: Zloty) -> Bool { @prices[at] is some(own) and own > price }

fn Router.id(self, at: Int) -> Str { @family.members[at].id }

fn Router.move(self, at: Int, take step: Target, take prepares_for: ComingCut? = none) -> Move {
  Move { listing: @id(at), to: :on_sale(step.price), reason: step.reason, prepares_for }
}

fn Router.suppose_made(edit self, moves: [Move]) {
  for move in moves { @prices[@family.position_of(move.listing)] = move.to.price() }
}
