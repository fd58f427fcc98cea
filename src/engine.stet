// All of the repricer's state, and what each event does to it. It uses no ports, and is told the
// time.
import unicode
import ./board { Board, Edit, Showing, Slot, is_in_order, may_change_after, same_apart_from }
import ./budget { Budget }
import ./family { Family, Member, State }
import ./ledger { Stock }
import ./money { Amount, Zloty, earns_margin, ends_in_9, max_amount }
import ./offers { Offer }
import ./plan { Group, Need, Plan }
import ./product { Product }
import ./rests { Rests }
import ./rivals { Rivals }
import ./routes { Move }
import ./shop { Listing, Shop }
import ./targets { Reason }

// How many edits may be waiting for an answer at once.
pub const max_open_edits = 4

// An older reading may have missed a price that was changed by hand.
const max_reading_age = 60s

// What has to outlast a restart. Prices and costs are read afresh.
pub data Memory { rivals: Rivals = Rivals(), budget: Budget = Budget() }

// An edit to send, and why. `goal` is the listing whose `need` and `stake` it serves.
pub data Decision { permit: Edit, reason: Reason, goal: Text, need: Need, stake: Zloty }

// What the marketplace has for one listing. One that's `unpriced` is there with no usable price.
pub type Listed = shown(Showing) | unpriced

// The marketplace's list of our prices, by listing.
pub type Reading = Map<Text, Listed>

// How an edit ended.
pub type Answer =
  | confirmed
  | refused
  | try_later(Duration)  // It had no effect, and no other edit would have either.
  | lost                 // It may have taken effect, or may yet.
  | unsent(Duration)     // As for try_later, but it never left this machine.
  | unsendable           // As for refused, but it never left this machine.

pub type Engine {
  shop: Shop,
  our_name: Text,
  products: Set<Product>,
  pub readonly memory: Memory,
  pub readonly board: Board = Board(),
  pub stocks: Map<Text, Stock> = Map(),
  rests: Rests = Rests(),
  // Until this time, an edit from an earlier run may still take effect.
  quiet_at: Moment?,
  read_at: Moment? = none,  // when the last good reading was asked for
}
  // We never compete with ourselves.
  claim not @memory.rivals.knows(@our_name)

pub fn Engine.new(take shop: Shop, take memory: Memory, now: Moment) -> Engine {
  // After a crash, no price is trusted while an edit that was open could still take effect.
  claim result.board.slots.is_empty()
  claim if memory.budget.open > 0 {
    result.quiet_at is some(quiet_at) and quiet_at >= now + shop.settle_seconds
  }

  claim every from: Moment {
    if from <= now + shop.settle_seconds {
      result.memory.budget.may_arrive_from(from) == memory.budget.may_arrive_from(from)
    }
  }

  // An earlier run may have had another name for us.
  our_name = unicode.name_key(shop.seller)
  memory.rivals.forget_seller(our_name)

  while memory.budget.open > 0 {
    invariant memory.budget.open == (old memory).budget.open
      or (memory.budget.last_arrival() is some(last) and last >= now + shop.settle_seconds)

    memory.budget.close(now + shop.settle_seconds)
  }

  Engine {
    our_name,
    products: Set.of(shop.listings.map(listing => listing.product())),
    quiet_at: memory.budget.last_arrival(),
    shop,
    memory,
  }
}

// If this offer starts a pause, returns when that ends.
pub fn Engine.hear(edit self, offer: Offer, now: Moment) -> Moment? {
  claim identical(@board, old @board) and @memory.budget == old @memory.budget
  claim if result is none { @memory.rivals.keeps_pauses_of(old @memory.rivals, now) }

  if offer.seller == @our_name or not @products.has(offer.product) { return none }
  @memory.rivals.add(offer, @shop.contests, @shop.pricing.undercut, now)
}

// Entries that aren't in the shop file are ignored.
pub fn Engine.observe(edit self, reading: Reading, asked_at: Moment) {
  claim identical(@memory, old @memory)
  claim if @quiet_at is some(quiet_at) and asked_at <= quiet_at {
    identical(self, old self)
  } else {
    @read_at == asked_at
  }

  // Otherwise the board is told of every listing, with that listing's own product and price.
  claim before Board.observe(_, id, product, shown, at) {
    at == asked_at
      and reading.get(id) == shown.map(showing => Listed.shown(showing))
      and any listing in (old self).shop.listings {
        listing.id == id and listing.product() == product
      }
  }

  claim before Board.observe_unpriced(_, id, product) {
    reading.get(id) is some(:unpriced) and any listing in (old self).shop.listings {
      listing.id == id and listing.product() == product
    }
  }

  claim if not (@quiet_at is some(quiet_at) and asked_at <= quiet_at) {
    every listing in @shop.listings {
      Board.observe(_, listing.id) called or Board.observe_unpriced(_, listing.id) called
    }
  }

  claim every id, slot in old @board.slots {
    if may_change_after(slot, asked_at) { @board.slots.get(id) == slot }
  }

  if @quiet_at is some(quiet_at) and asked_at <= quiet_at { return }
  @read_at = asked_at
  for listing in @shop.listings {
    shown: Showing? = match reading.get(listing.id) {
      some(:shown(showing)) => showing
      none => none
      some(:unpriced) => {
        @board.observe_unpriced(listing.id, listing.product())
        continue
      }
    }

    @rests.note_reading(@board, listing.id, shown, asked_at)
    @board.observe(listing.id, listing.product(), shown, asked_at)
  }
}

fn Engine.is_reading_old(self, now: Moment) -> Bool {
  @read_at is some(read_at) and now - read_at > max_reading_age
}

// What a listing's stock calls for.
table Duty   | verb: Str {
  reprice    | "repriced"
  take_off   | "taken off sale"
  bring_back | "brought back"
}

// Returns none if the listing is to stay off sale.
table duty_for(follows_stock: Bool, has_phone: Bool, showing: Showing) -> Duty? {
  true | false | :on_sale(_) => :take_off
  _    | _     | :on_sale(_) => :reprice
  true | true  | :off_sale   => :bring_back
  _    | _     | :off_sale   => none
}

fn Engine.has_phone(self, listing: Str) -> Bool {
  @stocks.get(listing) is some(stock) and stock.phones > 0
}

// Returns none if the listing is to stay off sale, or isn't on the marketplace.
fn Engine.duty(self, listing: Listing) -> Duty? {
  slot = try @board.slots.get(listing.id)
  duty_for(@shop.follows_stock(listing), @has_phone(listing.id), slot.expected())
}

// Returns none if no price that may be sent is high enough.
fn Engine.floor(self, stock: Stock) -> Amount? {
  floor = try @shop.terms.floor(stock.cost)
  if @shop.pricing.round_up(floor) <= max_amount { floor } else { none }
}

// Returns none if the listing isn't on sale and can't be brought back, or one of its model has an
// unknown price.
fn Engine.member(self, listing: Listing, now: Moment) -> Member? {
  if @duty(listing) is none { return none }
  slot = @board.slots[listing.id]
  if not @board.knows_prices_of(slot.product.model) { return none }

  state = try @state_of(listing.id, slot.expected(), now)
  Member {
    id: listing.id,
    product: slot.product,
    list_price: listing.list_price,
    offers: if state is :fixed(_) { [] } else { @memory.rivals.offers_for(slot.product, now) },
    state,
  }
}

// Returns none if the listing is off sale and can't be edited.
fn Engine.state_of(self, listing: Str, showing: Showing, now: Moment) -> State? {
  is_resting = @rests.cause(listing, now) is not none
  if not is_resting and @stocks.get(listing) is some(stock) and @floor(stock) is some(floor) {
    phones_at_stake = stock.phones_at_stake(now)
    return match showing {
      :on_sale(price) if stock.phones == 0 => :sold_out(price, floor)
      :on_sale(price) => :in_stock(price, floor, phones_at_stake)
      :off_sale => :returning(floor, phones_at_stake)
    }
  }

  :fixed(try showing.price())
}

// The plan supposes that open edits will take effect. The board holds back whatever depends on
// that.
pub fn Engine.make_plan(edit self, now: Moment) -> Plan {
  claim identical(@board, old @board) and @memory.budget == old @memory.budget
  claim @memory.rivals.keeps_pauses_of(old @memory.rivals, now)

  @memory.rivals.forget_old(@shop.contests, now)
  var members = List<Member>(), leaving = List<Member>()
  for listing in @shop.listings {
    member = @member(listing, now) else continue
    if @duty(listing) is some(:take_off) and @rests.cause(listing.id, now) is none {
      leaving.push(member)
    } else {
      members.push(member)
    }
  }

  by_model = members.group_by(member => member.product.model)
  var families = List<Family>()
  for _, relatives in take by_model { families.push(Family(relatives)) }
  plan.make(families, leaving, @shop.pricing)
}

// Whether an edit that's open, or in doubt, puts right a price that's under its floor or out of
// order. The plan supposes that it will take effect, but it may have to be sent again.
fn Engine.awaits_mending(self) -> Bool {
  @board.slots.any((id, slot) => {
    slot.status is not :settled(_)
      and @board.knows_prices_of(slot.product.model)
      and slot.confirmed is :on_sale(price)
      and (@sells_at_a_loss(id, price) or not @board.has_room_for(slot.product, price))
  })
}

fn Engine.sells_at_a_loss(self, listing: Str, price: Amount) -> Bool {
  @stocks.get(listing) is some(stock)
    and stock.phones > 0
    and @shop.terms.floor(stock.cost) is some(floor)
    and price < floor
}

spec fn heeds_stock(permit: Edit, shop: Shop, stocks: Map<Text, Stock>) -> Bool {
  if permit.from is :off_sale or permit.to is :off_sale {
    (permit.to is :on_sale(_)) == (stocks.get(permit.listing) is some(stock) and stock.phones > 0)
      and any listing in shop.listings {
        listing.id == permit.listing
          and (listing.follow_stock == true or (listing.follow_stock is none and shop.follow_stock))
      }
  }
}

// Begins the edits that can be sent now. A group that's waiting for a confirmation keeps room in
// the budget for the rest of its edits, so that less valuable ones can't take it meanwhile.
// Mending can call for edits that aren't in the plan yet, so until it's done it keeps all the room.
pub fn Engine.begin_edits(edit self, groups: [Group], now: Moment) -> List<Decision> {
  claim every decision in result {
    if decision.permit.to is :on_sale(price) {
      (old @stocks).get(decision.permit.listing) is some(stock)
        and earns_margin(price, stock.cost, old @shop.terms)
    }
  }

  claim every decision in result {
    if old @shop.pricing.end_in_9 and decision.permit.to is :on_sale(price) { ends_in_9(price) }
  }

  // Only a listing that follows stock is taken off or brought back, and only as its stock calls
  // for.
  claim every decision in result { heeds_stock(decision.permit, old @shop, old @stocks) }

  // The board knows of every edit that's returned, and of no other.
  claim every decision in result {
    @board.slots.get(decision.permit.listing) is some(slot)
      and slot.status == :sending(decision.permit.to)
  }

  claim every id: Text {
    @board.slots.get(id) == (old @board.slots).get(id)
      or any decision in result { decision.permit.listing == id }
  }

  claim if is_in_order(old @board.slots) { is_in_order(@board.slots) }

  // Every edit is counted, against the shop's limit.
  claim @memory.budget.open == old @memory.budget.open + result.size
  claim before Budget.spend(_, limit, at) { limit == (old self).shop.edit_limit and at == now }
  claim @memory.rivals.keeps_pauses_of(old @memory.rivals, now)

  // No edit begins unless a good reading was asked for in the last minute.
  claim result.is_empty() or (old @read_at is some(read_at) and now - read_at <= 60s)

  // While the plan has anything to mend, no edit begins for any other need.
  claim if groups.any(group => group.need is :under_floor | :out_of_order) {
    every decision in result { decision.need is :under_floor | :out_of_order }
  }

  if @read_at is none or @is_reading_old(now) { return [] }

  is_mending = groups.any(group => group.need.is_mending) or @awaits_mending()
  room = @memory.budget.room(@shop.edit_limit, now)
  var decisions = List<Decision>(), provided_for = Set<(Text, Showing)>(), tried = Set<Text>()
  for group in groups {
    invariant @memory.budget.room(@shop.edit_limit, now) >= room - provided_for.size

    if is_mending and not group.need.is_mending { continue }
    for move in group.moves {
      if provided_for.size >= room or @memory.budget.open >= max_open_edits { return decisions }

      // A listing that has to go past its target and back needs room for both edits.
      if not provided_for.add((move.listing, move.to)) or not tried.add(move.listing) { continue }

      if @begin(group, move, now) is some(decision) { decisions.push(decision) }
    }
  }

  decisions
}

fn Engine.begin(edit self, group: Group, move: Move, now: Moment) -> Decision? {
  proved require @memory.budget.room(@shop.edit_limit, now) > 0

  // Each price is checked against its own listing's latest cost, and the shop's terms.
  claim if result is some(decision) {
    decision.permit.cost == @stocks.get(decision.permit.listing)?.cost
      and decision.permit.terms == @shop.terms
  }

  claim if result is some(decision) { heeds_stock(decision.permit, @shop, @stocks) }
  claim if result is not none and @shop.pricing.end_in_9 and move.to is :on_sale(price) {
    ends_in_9(price)
  }

  claim if result is some(decision) {
    decision.permit.listing == move.listing
      and decision.permit.to == move.to
      and decision.reason == move.reason
  } else {
    identical(self, old self)
  }

  claim same_apart_from(move.listing, old @board.slots, @board.slots)
  claim @memory.rivals.keeps_pauses_of(old @memory.rivals, now)

  slot = try @board.slots.get(move.listing)
  if slot.confirmed is :off_sale or move.to is :off_sale {
    listing = try @shop.listings.first_where(one => one.id == move.listing)
    if not @shop.follows_stock(listing) { return none }
    if @has_phone(move.listing) != (move.to is :on_sale(_)) { return none }
  }

  if move.to is :on_sale(price) and @shop.pricing.round_down(price) != price { return none }

  cost = @stocks.get(move.listing)?.cost
  permit = try @board.begin_edit(move.listing, move.to, cost, @shop.terms)

  // allow(slow-guard): The budget is short, and edits are rare.
  @memory.budget.spend(@shop.edit_limit, now)
  @rests.note_new_edit(move.listing)
  if move.to is :on_sale(price) { @memory.rivals.note_our_price(slot.product, price, now) }

  // A rival may answer this edit before the cut that it prepares for is sent, time after time. So
  // that contest has to count from here.
  if move.prepares_for is some(cut) { @memory.rivals.note_our_price(cut.product, cut.price, now) }

  Decision { permit, reason: move.reason, goal: group.goal, need: group.need, stake: group.stake }
}

pub fn Engine.end_edit(edit self, listing: Str, answer: Answer, now: Moment) {
  // Only a confirmation replaces the price, and after a lost answer both prices are kept.
  claim (old @board.slots).get(listing) is some(before)
    and before.status is :sending(sent)
    and @board.slots.get(listing) == match answer {
      :confirmed => Slot { ..before, confirmed: sent, status: :settled(since: now) }
      :refused | :try_later(_) | :unsent(_) | :unsendable => Slot {
        ..before,
        status: :settled(since: now),
      }
      :lost => Slot { ..before, status: :in_doubt(sent, until: now + @shop.settle_seconds) }
    }

  claim same_apart_from(listing, old @board.slots, @board.slots)
  claim identical(@memory.rivals, old @memory.rivals)
  claim if is_in_order(old @board.slots) { is_in_order(@board.slots) }

  // The edit counts for as long as it could have arrived, which is never if it didn't leave.
  claim every from: Moment {
    if from <= now or (answer is :lost and from <= now + @shop.settle_seconds) {
      @memory.budget.may_arrive_from(from)
        == (old @memory.budget).may_arrive_from(from) - Int(answer is :unsent(_) | :unsendable)
    }
  }

  settled_at = if answer is :lost { now + @shop.settle_seconds } else { now }
  if answer is :unsent(_) | :unsendable {
    @memory.budget.give_back()
  } else {
    @memory.budget.close(settled_at)
  }

  match answer {
    :confirmed => {
      @rests.note_confirmation(@board, listing, now)
      @board.end_edit(listing, :applied, now)
    }
    :lost => @board.end_edit(listing, :unknown(until: settled_at), now)
    :refused | :unsendable => {
      is_hiding = @board.slots[listing].expected() is :off_sale
      @rests.note_setback(listing, if is_hiding { :hide_refused } else { :refused }, now)
      @board.end_edit(listing, :not_applied, now)
    }
    :try_later(delay) | :unsent(delay) => {
      @board.end_edit(listing, :not_applied, now)
      @memory.budget.hold_until(now + delay)
    }
  }
}

// Whether every edit so far has a known outcome, or the reading that should have shown it had no
// price for its listing.
pub fn Engine.is_settled(self) -> Bool {
  read_at = @read_at else return false
  @board.slots.all((_, slot) => match slot.status {
    :settled(_) => true
    :sending(_) => false
    :in_doubt(_, until) => until < read_at
  })
}

// What the seller should look into, because no edit can put it right.
pub fn Engine.warnings(self, stuck: [(Text, Need)], now: Moment) -> List<Text> {
  var warnings = @shop.listings.filter_map(listing => {
    obstacle = try @obstacle(listing, now)
    "{listing.id} can't be {(@duty(listing) else :reprice).verb}: {obstacle}"
  })

  if @is_reading_old(now) {
    warnings.push(
      "no edits until our prices can be read again: the last reading is over a minute old"
    )
  }

  for id, _ in @board.unpriced {
    warnings.push(
      "{id} has no usable price on the marketplace, so no listing of its model is edited"
    )
  }

  for (id, need) in stuck {
    if need is :restocked {
      warnings.push("{id} can't be brought back: no price covers its floor and keeps the order")
    } else {
      trouble = if need is :under_floor { "under its floor" } else { "out of order" }
      warnings.push("{id} is {trouble}, and a listing that can't be repriced is in the way")
    }
  }

  ids = Set.of(@shop.listings.map(listing => Text(listing.id)))
  for id, stock in @stocks {
    if stock.phones > 0 and not ids.has(id) {
      warnings.push("the ledger has phones in stock for {id}, which isn't in the shop file")
    }
  }

  warnings
}

fn Engine.obstacle(self, listing: Listing, now: Moment) -> Text? {
  if not @board.slots.has(listing.id) {
    is_missing = @read_at is not none and not @board.unpriced.has(listing.id)
    return if @has_phone(listing.id) and is_missing { "it isn't on the marketplace" } else { none }
  }

  if (try @duty(listing)) is not :take_off {
    stock = @stocks.get(listing.id) else return "the ledger has no cost for it"
    if @floor(stock) is none { return "no price is high enough for its cost" }
  }

  (try @rests.cause(listing.id, now)).warning
}
