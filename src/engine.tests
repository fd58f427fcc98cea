import ./budget { Limit }
import ./money { Terms }
import ./product { Grade }
import ./rivals { ContestRules }
import ./samples { Sketch, Style, family_of, member, no_fees, phones_of, price_of, put_in_order }
import ./targets { Pricing }

const start = Moment.epoch()

// Pixel 8s in three grades and a Pixel 9, each with a floor of 500 and a competitor just above it.
const listings: List<(Text, Text, Grade, Amount)> = [
  ("fair", "Pixel 8", :fair, 900),
  ("good", "Pixel 8", :good, 950),
  ("best", "Pixel 8", :like_new, 1000),
  ("nine", "Pixel 9", :good, 1500),
]

fn shop_with(edits: Int) -> Shop {
  Shop {
    seller: "Us",
    terms: Terms { commission_percent: 8, fixed_fee: 10, min_margin: 50 },
    edit_limit: Limit { edits, per_seconds: 1m },
    listings: listings.map(((id, model, grade, _)) => {
      Listing { id, model, storage_gb: 128, grade, list_price: 2000 }
    }),
  }
}

fn on_sale_at(prices: Map<Text, Amount>) -> Reading {
  Map.of_pairs(prices.map((id, price) => (Text(id), Listed.shown(:on_sale(price)))))
}

fn opening_prices() -> Reading { on_sale_at(Map.of(listings, one => (one.0, one.3))) }

fn opened(edits: Int = 100) -> Engine {
  var engine = Engine(shop_with(edits), Memory {}, start)
  engine.observe(opening_prices(), start)
  for (id, _, _, price) in listings {
    engine.stocks[id] = Stock { cost: 400, phones: 5 }
    engine.offer("ann", id, price + 1)
  }

  engine
}

fn Engine.offer(edit self, seller: Str, id: Str, price: Amount, at: Duration = 0s) {
  listing = @shop.listings.first_where(listing => listing.id == id) else panic("it's listed")
  _ = @hear(Offer(seller, listing.product(), price), start + at)
}

// Stands for the readings up to this time, which showed nothing new.
fn Engine.keep_reading(edit self, at: Duration) { @read_at = @read_at.map(_ => start + at) }

fn price_sent(permit: Edit) -> Amount { permit.to.price() else panic("no listing follows stock") }

fn Engine.sends(edit self, at: Duration = 0s) -> List<Text> {
  @keep_reading(at)
  groups = @make_plan(start + at).groups
  @begin_edits(groups, start + at).map(sent => "{sent.permit.listing} {sent.permit.to.describe()}")
}

test "a flood of offers becomes one edit" {
  var engine = opened()
  for step in 0..1000 {
    engine.offer("seller {step % 7}", "nine", Amount(2199 - step))
  }

  expect engine.sends() == ["nine 1199.00"]
  expect engine.sends().is_empty()
}

test "our own offers aren't competition" {
  var engine = opened()
  engine.offer("US ", "nine", 1200)
  expect engine.sends().is_empty()
}

const sellers: List<Text> = ["ann", "Bob", " BOB "]

data Heard { seller: Rung, listing: Rung, price: Level, is_paused: Bool }

fn memory_after(story: [Heard]) -> Memory {
  var engine = Engine(shop_with(100), Memory {}, start)
  engine.shop.contests.rounds = 1
  for heard in story {
    listing = engine.shop.listings[heard.listing]
    engine.memory.rivals.note_our_price(
      listing.product(),
      if heard.is_paused { 2000 } else { 0 },
      start,
    )
    engine.offer(sellers[heard.seller], listing.id, Amount(600 + 100 * heard.price))
  }

  engine.memory
}

test "a run under a new name has just the offers and pauses that other sellers left" (
  story: List<Heard>,
  us: Rung,
) {
  shop = Shop { ..shop_with(100), seller: product.Name(sellers[us]) }
  kept = Engine(shop, memory_after(story), start).memory.rivals
  others = memory_after(story.filter(heard => (heard.seller == 0) != (us == 0))).rivals
  for listing in shop.listings {
    expect kept.offers_for(listing.product(), start) == others.offers_for(listing.product(), start)
  }
}

test "each edit of a group waits for the one before, while other models go ahead" {
  var engine = opened()
  engine.offer("bob", "best", 801)
  engine.offer("bob", "nine", 1491)
  expect engine.sends() == ["fair 740.00", "nine 1490.00"]
  expect engine.sends().is_empty()
  engine.end_edit("fair", :confirmed, start)
  expect engine.sends() == ["good 760.00"]
  engine.end_edit("good", :confirmed, start)
  expect engine.sends() == ["best 800.00"]
}

test "a smaller stake can't take the edits that a group is going to need" {
  var engine = opened(edits: 3)
  engine.offer("bob", "best", 801)
  engine.offer("bob", "nine", 1491)
  for (id, price) in [("fair", 740), ("good", 760), ("best", 800)] {
    expect engine.sends() == ["{id} {price}.00"]
    engine.end_edit(id, :confirmed, start)
  }

  expect engine.sends(at: 60s).is_empty()
  expect engine.sends(at: 61s) == ["nine 1490.00"]
}

test "a cost that rises halfway through a group applies to the rest of it" {
  var engine = opened()
  engine.offer("bob", "good", 801)
  expect engine.sends() == ["fair 780.00"]
  engine.stocks["good"].cost = 768  // The floor is now 900.
  engine.end_edit("fair", :confirmed, start)
  expect engine.sends() == ["fair 900.00"]
}

test "a lost edit holds up its group until the prices have been read again" {
  var engine = opened()
  engine.offer("bob", "good", 801)
  expect engine.sends() == ["fair 780.00"]
  engine.end_edit("fair", :lost, start)
  engine.observe(opening_prices(), start + 30s)
  expect engine.sends(at: 30s).is_empty()
  engine.observe(opening_prices(), start + 31s)
  expect engine.sends(at: 31s) == ["fair 780.00"]
}

test "a refused listing is left alone for a while, and the others fit around it" {
  var engine = opened()
  engine.offer("bob", "good", 801)
  expect engine.sends() == ["fair 780.00"]
  engine.end_edit("fair", :refused, start)
  expect engine.sends(at: 9m).is_empty()
  expect engine.sends(at: 10m) == ["fair 780.00"]
}

test "a model with an unknown price keeps no edits, and its lost one isn't waited for" {
  var engine = opened(edits: 2)
  engine.offer("bob", "best", 801)
  engine.offer("bob", "nine", 1491)
  expect engine.sends() == ["fair 740.00"]
  engine.end_edit("fair", :lost, start)

  var reading = opening_prices()
  reading["fair"] = :unpriced
  engine.observe(reading, start + 10s)
  expect engine.sends(at: 10s) == ["nine 1490.00"]
  engine.end_edit("nine", :confirmed, start + 10s)
  expect not engine.is_settled()
  engine.observe(reading, start + 31s)
  expect engine.is_settled()
}

test "a listing with no known cost is never edited" {
  var engine = opened()
  engine.stocks.swap_remove("nine")
  engine.offer("bob", "nine", 1201)
  expect engine.sends().is_empty()
}

test "an automatic seller is followed three times, and then not until the pause is over" {
  var engine = opened()
  engine.offer("bot", "nine", 1490)
  for price in [1489, 1479, 1469] {
    expect engine.sends() == ["nine {price}.00"]
    engine.offer("bot", "nine", Amount(price - 9))  // It answers before the marketplace does.
    engine.end_edit("nine", :confirmed, start)
  }

  expect engine.sends(at: 59m).is_empty()
  expect engine.sends(at: 60m) == ["nine 1459.00"]
}

test "the shop's own rules for prices and contests apply" {
  var engine = opened()
  engine.shop.pricing.undercut = 0.5
  engine.shop.contests = ContestRules { rounds: 1, pause_seconds: 2m, offer_life_seconds: 5m }
  engine.shop.listings.retain(listing => listing.id == "nine")
  engine.offer("bot", "nine", 1490)
  expect engine.sends() == ["nine 1489.50"]
  engine.end_edit("nine", :confirmed, start)
  engine.offer("bot", "nine", 1480)
  expect engine.sends(at: 119s).is_empty()
  expect engine.sends(at: 2m) == ["nine 1479.50"]
  engine.end_edit("nine", :confirmed, start + 2m)
  expect engine.sends(at: 299s).is_empty()
  expect engine.sends(at: 5m) == ["nine 2000.00"]
}

test "the stake goes by the phones that are likely to sell, and not by the whole stock" {
  var engine = opened(edits: 1)
  engine.stocks["fair"] = Stock { cost: 400, phones: 3, sold_at: [start, start] }
  engine.stocks["nine"] = Stock { cost: 400, phones: 50 }
  engine.offer("bob", "fair", 891)
  engine.offer("bob", "nine", 1481)
  expect engine.sends() == ["fair 890.00"]
}

test "after a crash, prices aren't trusted while an old edit could still take effect" {
  var crashed = opened(edits: 1)
  crashed.offer("bob", "nine", 1201)
  expect crashed.sends() == ["nine 1200.00"]

  var engine = Engine(shop_with(1), crashed.memory, start + 1s)
  engine.stocks = crashed.stocks
  engine.observe(opening_prices(), start + 31s)
  expect engine.board.slots.is_empty()
  engine.observe(opening_prices(), start + 32s)
  expect engine.sends(at: 91s).is_empty()
  expect engine.sends(at: 92s) == ["nine 1200.00"]
}

test "the seller is told of whatever an edit can't put right" {
  var engine = opened()
  expect engine.warnings([], start).is_empty()

  engine.stocks["fair"].cost = 900
  engine.stocks.swap_remove("good")
  engine.stocks["best"].cost = 999_999
  engine.stocks["godo"] = Stock { cost: 400, phones: 1 }
  var reading = opening_prices()
  reading.swap_remove("nine")
  engine.observe(reading, start + 1s)
  stuck = engine.make_plan(start).stuck
  expect engine.warnings(stuck, start) == [
    "good can't be repriced: the ledger has no cost for it",
    "best can't be repriced: no price is high enough for its cost",
    "nine can't be repriced: it isn't on the marketplace",
    "fair is under its floor, and a listing that can't be repriced is in the way",
    "the ledger has phones in stock for godo, which isn't in the shop file",
  ]
}

// ## Where scarce edits go

// Every change is worth an edit.
fn selling(members: [Member], edits: Int) -> Engine {
  shop = Shop {
    seller: "Us",
    terms: no_fees,
    edit_limit: Limit { edits, per_seconds: 1m },
    pricing: Pricing { min_stake: 0.01 },
    listings: members.map(one => Listing {
      id: shop.ListingId(one.id),
      model: product.Name(one.product.model),
      storage_gb: one.product.storage_gb,
      grade: one.product.grade,
      list_price: one.list_price,
    }),
  }

  var engine = Engine(shop, Memory {}, start)
  engine.observe(on_sale_at(Map.of(members, one => (one.id, price_of(one)))), start)
  for one in members {
    for offer in one.offers { engine.offer(offer.seller, one.id, offer.price) }
    if one.floor() is some(cost) {
      phones = Size(phones_of(one))
      engine.stocks[one.id] = Stock { cost, phones, sold_at: List.filled(phones, start) }
    }
  }

  engine
}

// Confirms every edit at once, until no more can be sent in this period.
fn Engine.spend_budget(edit self, at: Duration = 0s) -> List<Text> {
  @keep_reading(at)
  var edited = List<Text>()
  loop {
    decisions = @begin_edits(@make_plan(start + at).groups, start + at)
    if decisions.is_empty() { return edited }
    expect decisions.size <= 4
    for decision in decisions {
      @end_edit(decision.permit.listing, :confirmed, start + at)
      edited.push(decision.permit.listing)
    }
  }
}

// The only listing of its model.
fn loner(
  id: Str,
  price: Amount,
  list_price: Amount,
  phones: Int = 1,
  floor: Amount = 500,
) -> Member {
  Member {
    ..member(:good, price, floor: floor, phones: phones),
    id,
    product: Product(id, 128, :good),
    list_price,
  }
}

type Edits = Int where 1 <= it <= 12
type Phones = Int where 0 <= it <= 3
type Price = Int where 495 <= it <= 520
data Lone { price: Price, list_price: Price, phones: Phones }

test "of unrelated listings, those under their floors are edited first, and then by stake" (
  lones: [Lone; 8],
  edits: Edits,
) {
  var members = List<Member>(), wanted = List<(Bool, Int, Text)>()
  for at, lone in lones {
    members.push(loner("m{at}", Amount(lone.price), Amount(lone.list_price), lone.phones))
    stake = (max(lone.list_price, 500) - lone.price).abs() * lone.phones
    if stake > 0 { wanted.push((lone.price >= 500, -stake, "m{at}")) }
  }

  var engine = selling(members, edits)
  expect engine.spend_budget() == wanted.sorted().first_items(edits).map(one => one.2)
}

// One grosz is at stake here, which is less than in any other listing.
fn trifle() -> Member { loner("trifle", 600, 600.01) }

test "a trifle gets an edit only if a family that began in order leaves one over" (
  sketches: List<Sketch>,
  edits: Edits,
) {
  family = put_in_order(family_of(sketches).members)
  var alone = selling(family, edits), beside = selling([trifle()] + family, edits)
  needed = alone.spend_budget()
  edited = beside.spend_budget()
  expect edited.filter(id => id != "trifle") == needed
  expect edited.has("trifle") == (needed.size < edits)
}

test "from any prices, a trifle leaves room for each planned edit, and no room goes unused" (
  sketches: List<Sketch>,
  edits: Edits,
) {
  var engine = selling([trifle()] + family_of(sketches).members, edits), spent = 0
  while spent < edits {
    groups = engine.make_plan(start).groups
    if groups.is_empty() { break }
    decisions = engine.begin_edits(groups, start)
    expect not decisions.is_empty()
    if decisions.any(decision => decision.goal == "trifle") {
      planned = groups.flat_map(group => group.moves.map(move => (move.listing, move.to)))
      expect Set.of(planned).size <= edits - spent
    }

    for decision in decisions { engine.end_edit(decision.permit.listing, :confirmed, start) }
    spent += decisions.size
  }
}

fn reading_of(shown: Map<Text, Showing>) -> Reading {
  Map.of_pairs(shown.map((id, showing) => (Text(id), Listed.shown(showing))))
}

fn faults(members: [Member], shown: Map<Text, Showing>) -> Set<Text> {
  var found = Set<Text>()
  for one in members {
    price = shown[one.id].price() else continue
    if one.state is :in_stock(_, floor, _) and price < floor {
      found.add("{one.id} is under its floor")
    }

    for other in members {
      if one.product.is_below(other.product)
          and shown[other.id] is :on_sale(theirs)
          and price > theirs {
        found.add("{one.id} is above {other.id}")
      }
    }
  }

  found
}

type Turn = Int where 0 <= it < 8

// Answers one edit at a time until none is left, and returns how long that took. The edits whose
// turns are `lost` have no effect. It expects that no edit does harm, and that nothing more is
// mended once an edit has begun for another need.
fn Engine.work_in_turns(
  edit self,
  members: [Member],
  edit shown: Map<Text, Showing>,
  lost: [Turn?],
) -> Duration {
  is_read_first = each(false, true)
  var at = 1s, open = List<Decision>(), turn = 0, has_moved_on = false
  @observe(reading_of(shown), start + at)
  loop {
    // Each answer is followed by rounds and readings in turn, and either may come first.
    for step in 0..4 {
      if (step % 2 == 0) == is_read_first {
        at += 31s
        @observe(reading_of(shown), start + at)
      } else {
        begun = @begin_edits(@make_plan(start + at).groups, start + at)
        if begun.any(decision => not decision.need.is_mending) { has_moved_on = true }
        open.append(begun)
      }
    }

    if open.is_empty() { return at }
    permit = open.remove(0).permit
    before = faults(members, shown)
    is_lost = lost.any(one => one is some(number) and number == turn)
    @end_edit(permit.listing, if is_lost { :lost } else { :confirmed }, start + at)
    if not is_lost { shown[permit.listing] = permit.to }
    after = faults(members, shown)
    expect if has_moved_on { after == before } else { before.has_all(after) }
    turn += 1
    expect turn <= 2 * members.size + lost.size
  }
}

// With any smaller limit, the later edit is the one that would have to wait.
test "no mending is left for after an edit of a listing that's only off its target" (
  sketches: List<Sketch>,
  stray_price: Amount,
  lost: [Turn?; 2],
) {
  style = each(Style.all)
  members = family_of(sketches, style).members + [loner("stray", max(stray_price, 600), 500)]
  var engine = selling(members, edits: 1000)
  var shown = Map.of(members, one => (one.id, Showing.on_sale(price_of(one))))
  engine.shop.pricing = Pricing { ..style.pricing(), min_stake: 0.01 }
  _ = engine.work_in_turns(members, edit shown, lost)

  // Nothing is held back for what can't be mended.
  expect shown["stray"] == :on_sale(if style.end_in_9 { 509 } else { 500 })
}

test "a listing that has to go past its target keeps room for the way back" {
  members = [trifle(), member(:fair, 1200), member(:good, 800, ann: 1001)]
  var engine = selling(members, edits: 3)
  expect engine.spend_budget() == ["128-good", "128-fair", "128-good"]
}

// ## Following stock

data Stocked { sketch: Sketch, follows_stock: Bool, is_hidden: Bool }

test "from any prices, mending comes first, and then the listings on sale follow the stock" (
  listed: List<Stocked>,
  lost: [Turn?; 2],
) {
  settings = Map.of(listed, one => (family_of([one.sketch]).members[0].id, one))
  style = each(Style.all)
  members = family_of(listed.map(one => one.sketch), style).members
  var engine = selling(members, edits: 1000)
  engine.shop.pricing = Pricing { ..style.pricing(), min_stake: 0.01 }
  for edit listing in engine.shop.listings {
    listing.follow_stock = settings[listing.id].follows_stock
  }

  var shown = Map.of(members, one => {
    (one.id, if settings[one.id].is_hidden { Showing.off_sale } else { :on_sale(price_of(one)) })
  })

  at = engine.work_in_turns(members, edit shown, lost)
  left = engine.make_plan(start + at)
  expect left.groups.is_empty()
  for one in members {
    is_on_sale = shown[one.id] is :on_sale(_)
    if not settings[one.id].follows_stock {
      expect is_on_sale != settings[one.id].is_hidden
    } else if one.state is :fixed(_) | :sold_out(_, _) {
      expect not is_on_sale
    } else {
      warning = "{one.id} can't be brought back"
      expect is_on_sale
        != engine.warnings(left.stuck, start + at).any(text => text.starts_with(warning))
    }
  }
}

// ## Prices that are changed by hand

type Rung = Int where 0 <= it < 3
type Level = Int where 0 <= it <= 6

type Event =
  | by_hand(Rung, Level)
  | offered(Rung, Level)
  | reading
  | pass(Level)
  | edits(is_lost: Bool)

test "only a change by hand in the last minute, since the last reading, can upset the order" (
  story: [Event; 30],
) {
  var shown = Map.of(listings, one => (one.0, one.3))
  var engine = opened(), at = 0s, read_at = 0s, unseen = Set<Text>()
  engine.shop.settle_seconds = 5m
  grades = listings[..3].map(one => one.0)
  for event in story {
    at += 1ms
    match event {
      :by_hand(rung, level) => {
        shown[grades[rung]] = Amount(600 + 100 * level)
        unseen.add(grades[rung])
      }
      :offered(rung, level) => engine.offer("bob", grades[rung], Amount(650 + 50 * level), at)
      :reading => {
        engine.observe(on_sale_at(shown), start + at)
        (read_at, unseen) = (at, Set())
      }
      :pass(level) => at += 10s * level
      :edits(is_lost) => {
        is_old = at - read_at > 1m
        expect engine.warnings([], start + at).any(text => text.starts_with("no edits")) == is_old
        for decision in engine.begin_edits(engine.make_plan(start + at).groups, start + at) {
          (id, price) = (decision.permit.listing, price_sent(decision.permit))
          rung = grades.find(id) else panic("the other model has no reason to move")
          expect not is_old
          expect grades[..rung].all(worse => unseen.has(worse) or shown[worse] <= price)
          expect grades[rung + 1..].all(better => unseen.has(better) or price <= shown[better])
          engine.end_edit(id, if is_lost { :lost } else { :confirmed }, start + at)
          if not is_lost { shown[id] = price }
        }
      }
    }
  }
}

// ## How often a failing listing is tried

type Fate =
  | confirmed
  | applied_unconfirmed
  | ignored(is_confirmed: Bool)
  | altered(is_confirmed: Bool)  // The listing ends up at a third price.
  | overtaken                    // It's confirmed, and the next edit begins before any reading.
  | refused
  | postponed
  | unsent

type Repeats = Int where 1 <= it <= 10

test "a listing is left alone, with a warning, for just as long as its failures call for" (
  story: List<(Fate, Repeats)>,
) {
  var engine = selling([loner("phone", 1000, 2000)], edits: 100), at = 0s, shown: Amount = 1000
  var ignored = 0, rests = 0
  for fate in story.first_items(6).flat_map(((fate, repeats)) => List.filled(repeats, fate)) {
    wanted = Amount(shown - 1)
    engine.offer("seller {wanted}", "phone", Amount(wanted + 1), at)
    engine.observe(on_sale_at(Map.of_pairs([("phone", shown)])), start + at)
    expect engine.sends(at) == ["phone {wanted}"]
    answer: Answer = match fate {
      :confirmed | :overtaken | :ignored(true) | :altered(true) => :confirmed
      :applied_unconfirmed | :ignored(false) | :altered(false) => :lost
      :refused => :refused
      :postponed => :try_later(1s)
      :unsent => :unsent(1s)
    }

    engine.end_edit("phone", answer, start + at)
    if fate is :confirmed | :applied_unconfirmed | :overtaken {
      (shown, ignored, rests) = (wanted, 0, 0)
    }

    if fate is :ignored(_) { ignored += 1 }
    if fate is :altered(_) { shown = Amount(wanted + 0.5) }
    if fate is :overtaken { continue }

    // Only the first of these readings can tell, or after a lost answer, the first that comes after
    // settle_seconds.
    reading = on_sale_at(Map.of_pairs([("phone", shown)]))
    for after in [10s, 31s, 32s] { engine.observe(reading, start + at + after) }
    must_rest = fate is :refused or (fate is :ignored(_) and (ignored >= 3 or rests > 0))
    if must_rest {
      at += [10m, 20m, 40m, 80m, 160m, 320m, 640m, 1280m].get(rests) else 24h
      if fate is :ignored(is_confirmed) {
        at += if is_confirmed { 10s } else { 31s }
      }

      rests += 1
      engine.observe(reading, start + at - 1s)
      expect engine.sends(at - 1s).is_empty()
      expect engine.warnings([], start + at - 1s).any(warning => warning.starts_with("phone"))
    } else {
      at += 33s
    }

    expect engine.warnings([], start + at).is_empty()
  }
}

data Attempt { is_confirmed: Bool, unpriced_readings: Rung }

test "any edit that never takes effect is tried three times, whatever the answers say" (
  attempts: [Attempt; 3],
) {
  duty = each(Duty.all)
  phones = if duty is :take_off { 0 } else { 1 }
  var engine = selling([loner("phone", 1000, 2000, phones)], edits: 100), at = 1s
  engine.shop.follow_stock = true
  showing: Showing = if duty is :bring_back { :off_sale } else { :on_sale(1000) }
  unchanged = reading_of(Map.of_pairs([("phone", showing)]))
  engine.observe(unchanged, start + at)
  for attempt in attempts {
    expect engine.sends(at).size == 1
    engine.end_edit("phone", if attempt.is_confirmed { :confirmed } else { :lost }, start + at + 1s)
    engine.observe(unchanged, start + at)  // This was asked for before the answer came.
    for _ in 0..attempt.unpriced_readings {
      at += 40s
      engine.observe(Map.of_pairs([("phone", Listed.unpriced)]), start + at)
    }

    expect engine.warnings([], start + at).all(text => not text.contains("no effect"))
    at += 40s
    engine.observe(unchanged, start + at)
  }

  expect engine.sends(at + 599s).is_empty()
  expect engine.warnings([], start + at + 599s)
    == ["phone can't be {duty.verb}: its edits keep having no effect"]
  expect engine.sends(at + 10m).size == 1
}

// ## How far an automatic seller is followed

type Undercut = Int where 0 <= it <= 12
type Cut = Int where 1 <= it <= 30
type Rounds = Int where 1 <= it <= 4

// This asks only what the seller would see, and not what counts as undercutting.
test "a seller that answers each of our cuts with another is followed just `rounds` times" (
  contested: Sketch,
  relatives: List<Sketch>,
  edits: Edits,
  undercut: Undercut,
  cuts: [Cut; 8],
  rounds: Rounds,
) {
  phone = family_of([contested]).members[0].id
  members = family_of(relatives + [contested]).members.map(one => {
    Member { ..one, state: :in_stock(1000, 500, 1), list_price: 1000, offers: [] }
  })

  // With no gaps, each listing that follows the bot goes to the same price.
  var engine = selling(members, edits), asking = 990, lowest: Amount = 1000, followed = 0
  engine.shop.contests.rounds = rounds
  engine.shop.pricing = Pricing {
    undercut: Amount(undercut),
    grade_gap: 0,
    storage_gap: 0,
    min_stake: 0,
  }

  engine.offer("bot", phone, Amount(asking))
  for period, cut in cuts {
    at = 61s * period
    _ = engine.spend_budget(at)
    cheapest = engine.board.slots.filter_map((_, slot) => slot.confirmed.price()).min()
      else panic("one is listed")
    if cheapest >= lowest { continue }

    (lowest, followed, asking) = (cheapest, followed + 1, asking - cut)
    engine.offer("bot", phone, Amount(asking), at)
  }

  expect followed == rounds
}

// ## Prices that end in 9

test "with end_in_9, no edit begins for a price with another ending, whatever the plan says" {
  var engine = opened()
  engine.offer("bob", "nine", 1201)
  groups = engine.make_plan(start).groups
  engine.shop.pricing.end_in_9 = true
  expect not groups.is_empty() and engine.begin_edits(groups, start).is_empty()
  expect engine.sends() == ["nine 1199.00"]
}

test "with end_in_9, the seller is told if a floor is over the last price that ends in 9" {
  cost: Amount = each(999_999, 999_999.01)
  var engine = selling([loner("phone", 600, 600, floor: cost)], edits: 1)
  engine.shop.pricing.end_in_9 = true
  expect engine.sends() == if cost == 999_999 { ["phone 999999.00"] } else { [] }
  expect engine.warnings(engine.make_plan(start).stuck, start)
      .has("phone can't be repriced: no price is high enough for its cost")
    == (cost > 999_999)
}

test "with end_in_9, an automatic seller is followed three times, and then not for an ending" {
  var engine = opened()
  engine.shop.pricing.end_in_9 = true
  engine.offer("bot", "nine", 1490)
  for price in [1489, 1479, 1469] {
    expect engine.sends() == ["nine {price}.00"]
    engine.end_edit("nine", :confirmed, start)
    engine.offer("bot", "nine", Amount(price - 1))
  }

  var reading = opening_prices()
  reading["nine"] = :shown(:on_sale(1468.5))  // The seller sets this by hand.
  engine.observe(reading, start + 1s)
  expect engine.sends(at: 59m).is_empty()
  expect engine.sends(at: 60m) == ["nine 1459.00"]
}

type Grosze = Int where 0 <= it <= 4000
data Amounts { price: Grosze, floor: Grosze, list_price: Grosze, offer: Grosze }

test "with end_in_9, any amounts lead to edits that end in 9 and do no harm, and then to rest" (
  listed: List<(Stocked, Amounts)>,
  gaps: [Grosze; 3],
) {
  base: Amount = each(0, 999_960)
  by_slot = Map.of(listed, one => (one.0.sketch.slot, one))
  var members = List<Member>(), shown = Map<Text, Showing>()
  for _, (stocked, amounts) in by_slot {
    var one = family_of([stocked.sketch]).members[0]
    price: Amount = base + Zloty.units(amounts.price)
    floor: Amount = base + Zloty.units(amounts.floor)
    one.state = match one.state {
      :fixed(_) => :fixed(price)
      :sold_out(_, _) => :sold_out(price, floor)
      else => :in_stock(price, floor, 1)
    }

    one.list_price = base + Zloty.units(amounts.list_price)
    for edit offer in one.offers { offer.price = base + Zloty.units(amounts.offer) }
    shown[one.id] = if stocked.is_hidden { :off_sale } else { :on_sale(price_of(one)) }
    members.push(one)
  }

  var engine = selling(members, edits: 1000), edits = 0
  for at, stocked in by_slot.values() {
    engine.shop.listings[at].follow_stock = stocked.0.follows_stock
  }

  engine.shop.pricing = Pricing {
    undercut: Zloty.units(gaps[0]),
    grade_gap: Zloty.units(gaps[1]),
    storage_gap: Zloty.units(gaps[2]),
    min_stake: 0,
    end_in_9: true,
  }

  now = start + 1s
  engine.observe(reading_of(shown), now)
  while engine.make_plan(now).groups is [_, ..] {
    decisions = engine.begin_edits(engine.make_plan(now).groups, now)
    expect not decisions.is_empty()
    for decision in decisions {
      permit = decision.permit
      expect permit.to is :off_sale or permit.to.describe().ends_with("9.00")
      before = faults(members, shown)
      engine.end_edit(permit.listing, :confirmed, now)
      shown[permit.listing] = permit.to
      expect before.has_all(faults(members, shown))
    }

    edits += decisions.size
    expect edits <= 4 * members.size
  }
}
